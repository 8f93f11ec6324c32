import ./village

// For tests of other modules, which can't edit an OrganFile.
pub fn with_stops_reversed(text: Str) -> Text {
  var file = json.decode_strict<OrganFile>(text)
  file.stops.reverse()
  json.encode(file)
}

fn with_edit(before: Str, after: Str) -> Layout {
  village.build(village.file.replace(before, after))
}

test "a mixture is one knob with several ranks" {
  built = village.build()
  mixture = built.stops.filter(stop => built.knobs[stop.knob].name == "mixture")
  expect mixture.map(stop => "{built.ranks[stop.rank].name} {stop.shift}")
    == ["quint 19", "fifteenth 24"]
}

test "a name can't be used twice, even by a stop and a coupler" {
  expect with_edit(`"name": "swell-box"`, `"name": "main"`) fails Mistake.repeated("main")
  expect with_edit(`"name": "quint"`, `"name": "gamba"`) fails Mistake.repeated("gamba")
  expect with_edit(`"name": "pedal"`, `"name": "great"`) fails Mistake.repeated("great")
  expect with_edit("swell-octave", "mixture") fails Mistake.repeated("mixture")
}

test "a part can't refer to one that isn't there" {
  expect with_edit(`"bellows": "main"`, `"bellows": "x"`) fails Mistake.unknown("bellows", "x")
  expect with_edit(`"rank": "gamba"`, `"rank": "x"`) fails Mistake.unknown("rank", "x")
  expect with_edit(`"keyboard": "pedal"`, `"keyboard": "x"`) fails Mistake.unknown("keyboard", "x")
  expect with_edit(`"plays": "great"`, `"plays": "x"`) fails Mistake.unknown("keyboard", "x")
}

test "numbers are checked as they're read" {
  expect with_edit(`"high": 67`, `"high": 35`) fails Mistake.backward("pedal")
  expect with_edit(`"high": 67`, `"high": 128`) fails json.Error { path: "keyboards[2].high", .. }
  expect with_edit(`"blower": 60`, `"blower": 30001`) fails Mistake.too_small("main")
  expect with_edit(`"volume": 300`, `"volume": 0`) fails json.Error { .. }
}
