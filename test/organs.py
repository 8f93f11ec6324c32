"""The organs that the scripts play."""
import json
import pathlib

VILLAGE = json.loads((pathlib.Path(__file__).resolve().parent / "../organs/village.json").read_text())

# The largest is larger than any that has been built. It has 8 keyboards, 512 ranks of 128 pipes,
# 1,280 stops, and 280 couplers in rings.
KEYBOARDS = [f"keyboard-{n}" for n in range(8)]
RANKS = [f"rank-{n}" for n in range(512)]
ALL_NOTES = " ".join(map(str, range(128)))
LARGEST = {
    "bellows": [{"name": f"bellows-{n}", "pressure": 2500, "volume": 2000, "blower": 500}
                for n in range(32)],
    "ranks": [{"name": name, "bellows": f"bellows-{n % 32}", "low": 0, "high": 127, "flow": 9000}
              for n, name in enumerate(RANKS)],
    "keyboards": [{"name": name, "low": 0, "high": 127} for name in KEYBOARDS],
    "stops": [{"name": f"stop-{n}", "keyboard": KEYBOARDS[n // 160],
               "ranks": [{"rank": RANKS[n % 512], "shift": n // 512 * 12}]} for n in range(1280)],
    "couplers": [{"name": f"{a}/{b}/{shift}", "keyboard": a, "plays": b, "shift": shift}
                 for a in KEYBOARDS for b in KEYBOARDS for shift in (-12, 0, 7, 12, 24)
                 if a != b],
}
KNOBS = [knob["name"] for knob in LARGEST["stops"] + LARGEST["couplers"]]
