// Which stops and couplers are drawn.
import ./layout { KnobId, Layout }
import ./names { Name }
import ./protocol { Refusal }

pub type Registration { pub readonly drawn: Set<KnobId> = Set() }

pub fn Registration.new() -> Registration { Registration {} }

fn knobs_named(layout: Layout, names: [Name]) -> Set<KnobId> fails Refusal {
  var knobs = Set<KnobId>()
  for name in names {
    knobs.add(layout.find_knob(name) else fail :no_such_knob(name))
  }

  knobs
}

pub fn Registration.draw(edit self, layout: Layout, names: [Name]) fails Refusal {
  @drawn.add_all(knobs_named(layout, names))
}

pub fn Registration.retire(edit self, layout: Layout, names: [Name]) fails Refusal {
  @drawn.remove_all(knobs_named(layout, names))
}

pub fn Registration.cancel(edit self) { @drawn.clear() }
