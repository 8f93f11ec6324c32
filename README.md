# Pipe Organ Action

A simulated pipe organ, for testing a console before the pipes are installed. Consoles send key and stop changes over UDP, and can ask which pipes sound, why, and how the wind is holding up.

## Running it
    stet build
    tmp/main --listen 127.0.0.1:9000 --organ organs/village.json

`--data DIR` is where combinations are kept (`data` by default), and `--timeout 3s` is how long a console may be silent. There's no sign-in, so listen only on a network that you trust.

In another terminal, play it with the demo console:

    python3 demo/console.py 127.0.0.1:9000 <<END
    on principal-8 octave-4 flute-4 swell-to-great
    press great 48 60
    pipes
    why principal 60
    why bourdon 72
    END

It prints:

    ok
    ok
    ok
    principal 48 60 72
    bourdon 60 72
    ok
    demo great 48 octave-4
    demo great 60 principal-8
    ok
    demo great 60 swell-to-great flute-4

## Describing an organ
Start from [organs/village.json](organs/village.json). A note is a MIDI number, so middle C is 60, and a `shift` is in semitones. A name is 1 to 32 letters, digits or any of `- _ . /`.

| List | Each has a `name`, and |
|-|-|
| `bellows` | its `pressure` when full (Pa), its `volume` (liters), and the most that its `blower` gives (liters a second) |
| `ranks` | its `bellows`, its `low` and `high` notes, and the `flow` of its lowest pipe (ml a second), which halves with each octave |
| `keyboards` | its `low` and `high` notes |
| `stops` | its `keyboard`, and the `ranks` that it plays, each with an optional `shift`. Any number of stops may share a rank |
| `couplers` | its `keyboard`, the keyboard that it `plays`, which may be the same, and an optional `shift` |

Stops and couplers are both *knobs*. Couplers act through one another and may form rings, but a note is transposed by at most one coupler on its way. A note that falls off the end of a keyboard or a rank goes no further.

A load that a blower can meet sags its bellows by up to a tenth, and a greater one drains it. [src/wind.stet](src/wind.stet) has the model.

## The protocol
A datagram is one line of words, of up to 8,192 bytes. A console begins with a hello, which gets it a token for that address and port. It then numbers its requests from 1.

    → hello pipe-organ-action/1 NAME
    ← ok TOKEN
    → TOKEN 1 press great 60 64 67
    ← 1 ok

| Command | What it does |
|-|-|
| `press KEYBOARD NOTE…`, `release KEYBOARD NOTE…` | Moves this console's keys |
| `on KNOB…`, `off KNOB…`, `cancel` | Moves knobs, which all consoles share. `cancel` turns them all off |
| `store PISTON [KEYBOARD]` | Saves all the knobs, or one keyboard's, on a piston from 1 to 9999. The reply comes once it's on disk |
| `recall PISTON` | Sets those knobs as they were saved, all at once |
| `ping` | Keeps the session alive, as any other request does |
| `bye` | Ends the session, and releases its keys |

| Poll | The lines after `ok` |
|-|-|
| `pipes` | `RANK NOTE…` for each rank that's sounding |
| `why RANK NOTE` | `CONSOLE KEYBOARD NOTE COUPLER… STOP` for each held key and stop that sound this pipe, by the fewest couplers. After 1,000 lines, `more N` counts the rest |
| `wind` | `BELLOWS PRESSURE FLOW`, in Pa and ml a second |
| `drawn` | Each knob that's on |
| `layout` | `timeout MS`, `bellows NAME PRESSURE`, `rank NAME LOW HIGH`, `keyboard NAME LOW HIGH`, `stop NAME KEYBOARD` and `coupler NAME KEYBOARD` |

Requests are carried out once each, in order. A console needn't wait for one reply before it sends the next request, but has to send a request again until it's answered. Repeating the latest request gets the same reply, and so does repeating any of that console's last 64 `store`s to finish.

| Reply, after the number | What it means |
|-|-|
| `ok` | It was carried out |
| `error REASON` | It was refused, and its number is used up. Nothing changed, unless the reason is `maybe-saved` |
| `resend N` | Request N hasn't been carried out. Send them all again from there |
| `busy` | The piston is being saved. Send the same request again shortly |
| `old` | It was answered before, and that reply is no longer kept. It may have been `ok` or `error` |
| `no-session` | The session has ended, or the server has restarted. Say hello, and press any keys that are still down |
| `part I/N` | A reply of over 1,200 bytes comes in N datagrams. Join what follows their first lines. They're sent together, so give the socket room for them all |

The reasons are `bad-command`, `empty-piston`, `not-saved`, `maybe-saved`, and with the word at fault, `no-such-keyboard`, `no-such-key`, `no-such-knob`, `no-such-rank` and `no-such-pipe`. A hello can get `error too-many-consoles`. Any other datagram is ignored.

**A session ends, and its keys come up, when the timeout passes with no new request in order.** So an idle console should ping about once a second. One whose `release` was lost has to send it again, or lose its session.

## What's proved
- A pipe is counted as sounding exactly when a held key reaches it, through the couplers and stops that are on.
- Following couplers always ends, whatever rings they form.
- Each reason that's found for a key and a pipe is true, and no stop through which that key reaches the pipe is missed.
- A recall sets every knob that it governs and no other, or else changes nothing. It's refused only if it names something that the organ no longer has there.
- Once the organ has caught up with the clock, a console that's past its deadline holds no key, and the others' keys are untouched. A repeated, late or early request changes nothing.
- In each millisecond, a bellows gains no more than its blower gives and loses no more than is demanded, and a greater demand never leaves it more air. Its pressure stays between zero and its rating.

## What's only tested
The rest: reading the organ file, finding parts by name, parsing commands, wording the replies, setting deadlines and catching up before each request, adding up the pipes' demand, the wind's course over time, and that stored combinations survive crashes and a bad disk. The tests compare `pipes` and `why` with a slow model on generated organs, and run the server on a simulated network and disk.

test/largest_organ.py plays the built server with 65,536 pipes and 256 consoles. With every key down and every knob on, a reply takes up to about 40 ms.
