// Which stops and couplers are drawn, and the combinations that set many at once.
import ./layout { KeyboardId, Knob, KnobId, Layout }
import ./names { Name }
import ./protocol { Refusal }

pub type Registration { pub readonly drawn: Set<KnobId> = Set() }

pub fn Registration.new() -> Registration { Registration {} }

fn knobs_named(layout: Layout, names: [Name]) -> Set<KnobId> fails Refusal {
  claim succeeds == layout.has_knobs(names)
  claim if succeeds {
    every knob: KnobId { result.has(knob) == layout.is_named(knob, names) }
  }

  var knobs = Set<KnobId>()
  for name in names {
    knobs.add(layout.find_knob(name) else fail :no_such_knob(name))
  }

  knobs
}

pub fn Registration.draw(edit self, layout: Layout, names: [Name]) fails Refusal {
  @drawn.add_all(knobs_named(layout, names))
}

pub fn Registration.retire(edit self, layout: Layout, names: [Name]) fails Refusal {
  @drawn.remove_all(knobs_named(layout, names))
}

pub fn Registration.cancel(edit self) { @drawn.clear() }

// ## Combinations

// With a keyboard, it's a divisional, which sets only that keyboard's stops and couplers. Without,
// it's a general, which sets them all. It holds names, so that it outlasts edits to the organ file.
pub data Combination { keyboard: Name?, drawn: List<Name> }

fn scope_named(layout: Layout, keyboard: Name?) -> KeyboardId? fails Refusal {
  name = try keyboard
  layout.find_keyboard(name) else fail :no_such_keyboard(name)
}

fn is_in_scope(knob: Knob, scope: KeyboardId?) -> Bool { scope is none or scope == knob.keyboard }

// Whether a combination for this keyboard, or a general if there's none, sets this knob.
pub spec fn governs(layout: Layout, keyboard: Name?, knob: Knob) -> Bool {
  name = keyboard else return true
  layout.find_keyboard(name) == knob.keyboard
}

pub spec fn fits(layout: Layout, combination: Combination) -> Bool {
  (if combination.keyboard is some(name) {
    layout.keyboards.any(keyboard => keyboard.name == name)
  })
    and every wanted in combination.drawn {
      any knob in layout.knobs {
        knob.name == wanted and governs(layout, combination.keyboard, knob)
      }
    }
}

// The combination names just those knobs that are on, of the ones that it governs.
pub spec fn Registration.is_captured(
  self,
  layout: Layout,
  keyboard: Name?,
  combination: Combination,
) -> Bool {
  combination.keyboard == keyboard and fits(layout, combination) and every name: Name {
    combination.drawn.has(name) == any id: KnobId, knob in layout.knobs {
      knob.name == name and @drawn.has(id) and governs(layout, keyboard, knob)
    }
  }
}

pub fn Registration.capture(self, layout: Layout, keyboard: Name?) -> Combination fails Refusal {
  claim if succeeds { @is_captured(layout, keyboard, result) }

  // So recalling it puts each of those knobs back as it is now.
  claim if succeeds and layout.is_consistent() {
    every id: KnobId, knob in layout.knobs {
      if governs(layout, keyboard, knob) { result.drawn.has(knob.name) == @drawn.has(id) }
    }
  }

  scope = scope_named(layout, keyboard)
  var drawn = List<Name>()
  for id: KnobId, knob in layout.knobs {
    if @drawn.has(id) and is_in_scope(knob, scope) { drawn.push(knob.name) }
  }

  Combination { keyboard, drawn }
}

// If the organ has lost a knob that the combination draws, none of it is recalled.
pub fn Registration.recall(edit self, layout: Layout, combination: Combination) fails Refusal {
  // **All together.** A recall sets every knob that it governs and no other, or changes nothing.
  claim succeeds == fits(layout, combination)
  claim if fails { identical(self, old self) }
  claim if succeeds {
    every id: KnobId, knob in layout.knobs {
      @drawn.has(id)
        == if governs(layout, combination.keyboard, knob) {
          combination.drawn.has(knob.name)
        } else {
          (old @drawn).has(id)
        }
    }
  }

  scope = scope_named(layout, combination.keyboard)
  for name in combination.drawn {
    if not layout.knobs.any(knob => knob.name == name and is_in_scope(knob, scope)) {
      fail :no_such_knob(name)
    }
  }

  for id: KnobId, knob in layout.knobs {
    invariant every other: KnobId, its in layout.knobs {
      @drawn.has(other)
        == if Int(other) < id and is_in_scope(its, scope) {
          combination.drawn.has(its.name)
        } else {
          (old @drawn).has(other)
        }
    }

    if not is_in_scope(knob, scope) { continue }
    if combination.drawn.has(knob.name) { @drawn.add(id) } else { @drawn.swap_remove(id) }
  }
}
