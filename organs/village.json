{
  "bellows": [
    {"name": "main", "pressure": 800, "volume": 300, "blower": 60},
    {"name": "swell-box", "pressure": 950, "volume": 120, "blower": 25}
  ],
  "ranks": [
    {"name": "principal", "bellows": "main", "low": 36, "high": 108, "flow": 2400},
    {"name": "bourdon", "bellows": "main", "low": 24, "high": 108, "flow": 3200},
    {"name": "quint", "bellows": "main", "low": 55, "high": 115, "flow": 600},
    {"name": "fifteenth", "bellows": "main", "low": 60, "high": 120, "flow": 500},
    {"name": "gamba", "bellows": "swell-box", "low": 36, "high": 108, "flow": 1400},
    {"name": "celeste", "bellows": "swell-box", "low": 48, "high": 96, "flow": 700},
    {"name": "trumpet", "bellows": "swell-box", "low": 24, "high": 96, "flow": 4000}
  ],
  "keyboards": [
    {"name": "great", "low": 36, "high": 96},
    {"name": "swell", "low": 36, "high": 96},
    {"name": "pedal", "low": 36, "high": 67}
  ],
  "stops": [
    {"name": "principal-8", "keyboard": "great", "ranks": [{"rank": "principal"}]},
    {"name": "octave-4", "keyboard": "great", "ranks": [{"rank": "principal", "shift": 12}]},
    {"name": "flute-8", "keyboard": "great", "ranks": [{"rank": "bourdon"}]},
    {"name": "mixture", "keyboard": "great",
     "ranks": [{"rank": "quint", "shift": 19}, {"rank": "fifteenth", "shift": 24}]},
    {"name": "gamba-8", "keyboard": "swell", "ranks": [{"rank": "gamba"}]},
    {"name": "celeste-8", "keyboard": "swell", "ranks": [{"rank": "celeste"}]},
    {"name": "flute-4", "keyboard": "swell", "ranks": [{"rank": "bourdon", "shift": 12}]},
    {"name": "trumpet-8", "keyboard": "swell", "ranks": [{"rank": "trumpet"}]},
    {"name": "subbass-16", "keyboard": "pedal", "ranks": [{"rank": "bourdon", "shift": -12}]},
    {"name": "bass-8", "keyboard": "pedal", "ranks": [{"rank": "principal"}]},
    {"name": "trombone-16", "keyboard": "pedal", "ranks": [{"rank": "trumpet", "shift": -12}]}
  ],
  "couplers": [
    {"name": "swell-to-great", "keyboard": "great", "plays": "swell"},
    {"name": "great-to-swell", "keyboard": "swell", "plays": "great"},
    {"name": "swell-octave", "keyboard": "swell", "plays": "swell", "shift": 12},
    {"name": "swell-suboctave", "keyboard": "swell", "plays": "swell", "shift": -12},
    {"name": "great-to-pedal", "keyboard": "pedal", "plays": "great"},
    {"name": "swell-to-pedal", "keyboard": "pedal", "plays": "swell"}
  ]
}
