import ./village

fn with_drawn(organ: Layout, names: [Name]) -> Registration {
  var registration = Registration()
  registration.draw(organ, names)
  registration
}

test "a general sets every knob, and a divisional only its keyboard's" {
  organ = village.build()
  stored = with_drawn(organ, ["flute-8", "gamba-8", "swell-octave"])
  var registration = with_drawn(organ, ["mixture", "swell-to-great", "trumpet-8"])
  registration.recall(organ, stored.capture(organ, "swell"))
  expect registration == with_drawn(organ, ["mixture", "swell-to-great", "gamba-8", "swell-octave"])
  registration.recall(organ, stored.capture(organ, none))
  expect registration == stored
}

test "a combination that no longer fits the organ changes nothing" {
  organ = village.build()
  var registration = with_drawn(organ, ["mixture"])
  removed = Combination { keyboard: none, drawn: ["flute-8", "tuba"] }
  expect registration.recall(organ, removed) fails :no_such_knob("tuba")
  moved = Combination { keyboard: "great", drawn: ["flute-8", "gamba-8"] }
  expect registration.recall(organ, moved) fails :no_such_knob("gamba-8")
  gone = Combination { keyboard: "choir", drawn: [] }
  expect registration.recall(organ, gone) fails :no_such_keyboard("choir")
  expect registration == with_drawn(organ, ["mixture"])
}
