// Which stops and couplers are drawn, and the combinations that set many at once.
import ./layout { KeyboardId, Knob, KnobId, Layout }
import ./names { Name }
import ./protocol { Refusal }

pub type Registration { pub readonly drawn: Set<KnobId> = Set() }

pub fn Registration.new() -> Registration { Registration {} }

fn knobs_named(layout: Layout, names: [Name]) -> Set<KnobId> fails Refusal {
  var knobs = Set<KnobId>()
  for name in names {
    knobs.add(layout.find_knob(name) else fail :no_such_knob(name))
  }

  knobs
}

pub fn Registration.draw(edit self, layout: Layout, names: [Name]) fails Refusal {
  @drawn.add_all(knobs_named(layout, names))
}

pub fn Registration.retire(edit self, layout: Layout, names: [Name]) fails Refusal {
  @drawn.remove_all(knobs_named(layout, names))
}

pub fn Registration.cancel(edit self) { @drawn.clear() }

// ## Combinations

// With a keyboard, it's a divisional, which sets only that keyboard's stops and couplers. Without,
// it's a general, which sets them all. It holds names, so that it outlasts edits to the organ file.
pub data Combination { keyboard: Name?, drawn: List<Name> }

fn scope_named(layout: Layout, keyboard: Name?) -> KeyboardId? fails Refusal {
  name = try keyboard
  layout.find_keyboard(name) else fail :no_such_keyboard(name)
}

fn is_in_scope(knob: Knob, scope: KeyboardId?) -> Bool { scope is none or scope == knob.keyboard }

pub fn Registration.capture(self, layout: Layout, keyboard: Name?) -> Combination fails Refusal {
  scope = scope_named(layout, keyboard)
  var drawn = List<Name>()
  for id: KnobId, knob in layout.knobs {
    if @drawn.has(id) and is_in_scope(knob, scope) { drawn.push(knob.name) }
  }

  Combination { keyboard, drawn }
}

// If the organ has lost a knob that the combination draws, none of it is recalled.
pub fn Registration.recall(edit self, layout: Layout, combination: Combination) fails Refusal {
  scope = scope_named(layout, combination.keyboard)
  for name in combination.drawn {
    if not layout.knobs.any(knob => knob.name == name and is_in_scope(knob, scope)) {
      fail :no_such_knob(name)
    }
  }

  for id: KnobId, knob in layout.knobs {
    if not is_in_scope(knob, scope) { continue }
    if combination.drawn.has(knob.name) { @drawn.add(id) } else { @drawn.swap_remove(id) }
  }
}
