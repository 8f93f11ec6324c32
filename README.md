# Pipe Organ Action

This is a simulated pipe organ, with which an organ builder can test a new console before the pipes are installed. You describe the instrument in a file, and the console sends its key and stop changes to it over UDP. The organ works out which pipes sound, and how much air they draw. You can ask it what's sounding, why a pipe is speaking, how the wind is holding up, and what every console has done so far.

After you've tried the example, [describe your own organ](#describing-an-organ), and have your console speak [the protocol](#the-protocol). The later sections cover [running the server](#running-the-server) and [what's proved and what's only tested](#whats-proved-and-whats-only-tested).

## Trying it
You need Stet and Python 3. In this folder, build the server and start it with the sample organ:

    stet build
    tmp/main --listen 127.0.0.1:9000 --organ organs/village.json

It's ready when it prints `listening on 127.0.0.1:9000`. The first start also prints [three warnings](#the-warnings-at-a-first-start), which you can ignore for now.

In a second terminal, play it with the demo console. This draws three stops and a coupler, presses two Cs on the great, and asks which pipes sound and why:

    python3 demo/console.py 127.0.0.1:9000 <<END
    on principal-8 octave-4 flute-4 swell-to-great
    press great 48 60
    pipes
    why principal 60
    why bourdon 72
    END

On a server that has just started, it always prints this:

    ok
    ok
    ok
    principal 48 60 72
    bourdon 60 72
    ok
    demo great 48 octave-4
    demo great 60 principal-8
    ok
    demo great 60 swell-to-great flute-4

Each command gets an `ok`. Five pipes sound, and the principal's middle C sounds for two reasons, since `octave-4` borrows it for the key an octave below.

To see what every console does as it happens, leave this running:

    python3 demo/console.py 127.0.0.1:9000 --watch

It prints [the history](#the-history) so far, and then each new entry, until you press Ctrl-C or the server stops. After the example above, it prints:

    request 1 2140 demo on principal-8 octave-4 flute-4 swell-to-great
    on principal-8 octave-4 flute-4 swell-to-great
    request 2 2140 demo press great 48 60
    down demo great 48 60
    speak principal 48 60 72
    speak bourdon 60 72
    wind main 800
    request 3 2141 demo bye
    up demo great 48 60
    silent principal 48 60 72
    silent bourdon 60 72
    wind main 799

Two kinds of number vary from run to run. The times (2140 and 2141 here) are milliseconds since the server started. The last pressure (799 here) depends on how long the keys were down, so it may be 800, or a little lower.

The demo console needs IPv4, a `--timeout` of at least a second, and output that isn't blocked, so don't pipe it to a pager. It skips blank lines, and prints `error bad-command` for one that isn't UTF-8 or is too long to send. It waits for as long as the organ says `busy`. If it loses its session or the organ, it sends no more commands, prints one line on standard error, and exits with 1. A refused command isn't a failure.

## Describing an organ
An organ is a JSON file with the lists below. Start from a copy of [organs/village.json](organs/village.json). A note is a MIDI number, so middle C is 60, and a `shift` is in semitones. A name is 1 to 32 letters, digits or any of `- _ . /`.

| List | Each has a `name`, and |
|-|-|
| `bellows` | its `pressure` when full (Pa), its `volume` (liters), and the most that its `blower` gives (liters a second) |
| `ranks` | its `bellows`, its `low` and `high` notes, and the `flow` of its lowest pipe (ml a second), which halves with each octave |
| `keyboards` | its `low` and `high` notes |
| `stops` | its `keyboard`, and the `ranks` that it plays, each with an optional `shift`. Any number of stops may share a rank |
| `couplers` | its `keyboard`, the keyboard that it `plays`, which may be the same, and an optional `shift` |

Stops and couplers are both *knobs*. Couplers act through one another, and may form rings, for which no coupler or combination is ever refused. A note is transposed by at most one coupler on its way, so an octave coupler adds one octave and doesn't climb the keyboard. A note that falls off the end of a keyboard or a rank goes no further.

A load that a blower can meet sags its bellows by up to a tenth, and a greater one drains it. [src/wind.stet](src/wind.stet) has the model.

## The protocol
A datagram is one line of words, of up to 8,192 bytes. A console begins with a hello, which gets it a token for that address and port. It then numbers its requests from 1. Any datagram that isn't a hello or a request is ignored.

    → hello pipe-organ-action/1 NAME
    ← ok TOKEN
    → TOKEN 1 press great 60 64 67
    ← 1 ok

| Command | What it does |
|-|-|
| `press KEYBOARD NOTE…`, `release KEYBOARD NOTE…` | Moves this console's keys |
| `latch KEYBOARD`, `unlatch KEYBOARD` | Catches the keys that are down on that keyboard, or frees them. See [the sostenuto](#the-sostenuto) |
| `on KNOB…`, `off KNOB…`, `cancel` | Moves knobs, which all consoles share. `cancel` turns them all off |
| `store PISTON [KEYBOARD]` | Saves all the knobs, or one keyboard's, on a piston from 1 to 9999. The reply comes once it's on disk |
| `recall PISTON` | Sets those knobs as they were saved, all at once |
| `ping` | Keeps the session alive, as any other request does |
| `bye` | Ends the session. Its keys come up, and its latches end |

| Poll | The lines after `ok` |
|-|-|
| `pipes` | `RANK NOTE…` for each rank that's sounding |
| `why RANK NOTE` | `CONSOLE KEYBOARD NOTE COUPLER… STOP` for each held key and stop that sound this pipe, by the fewest couplers. After 1,000 lines, `more N` counts the rest |
| `wind` | `BELLOWS PRESSURE FLOW`, in Pa and ml a second |
| `drawn` | Each knob that's on |
| `layout` | `timeout MS`, `bellows NAME PRESSURE`, `rank NAME LOW HIGH`, `keyboard NAME LOW HIGH`, `stop NAME KEYBOARD` and `coupler NAME KEYBOARD` |
| `history N` | The [entries](#the-history) after number N, which may be 0, oldest first |
| `state` | `at NUMBER`, which is the newest entry or 0. Then `down`, `on` and `speak` lines, as in an entry, for all that's held, drawn and sounding at that moment |

### Replies and repeats
Requests are carried out once each, in order. A console needn't wait for one reply before it sends the next request, but has to send a request again until it's answered. Repeating the latest request gets the same reply, and so does repeating any of that console's last 64 refused requests, or its last 64 `store`s to finish.

| Reply, after the number | What it means |
|-|-|
| `ok` | It was carried out |
| `error REASON` | It was refused, and its number is used up. Nothing changed, unless the reason is `maybe-saved` |
| `resend N` | Request N hasn't been carried out. Send them all again from there |
| `busy` | The piston is being saved, or this is a `store` and 64 others are being saved. Send the same request again shortly. This keeps the session alive |
| `old` | It was answered before, and that reply is no longer kept. It was `ok`, unless 64 later requests have been refused or 64 later `store`s have finished |
| `no-session` | The session has ended, or the server has restarted. Say hello, and press any keys that are still down. An unanswered `store` may or may not have been saved |
| `part I/N` | A reply of over 1,200 bytes comes in N datagrams. Join what follows their first lines. They're sent together, so give the socket room for them all |

The reasons are `bad-command`, `empty-piston`, `not-saved`, `maybe-saved`, and with the word at fault, `no-such-keyboard`, `no-such-key`, `no-such-knob`, `no-such-rank`, `no-such-pipe` and `no-such-entry`.

### Keeping a session
**A session ends, and its keys come up, when the timeout passes with no new request in order, and none that gets `busy`.** The knobs stay as they are. An idle console should ping about once a second. One whose `release` was lost has to send it again, or lose its session. Repeating a request that was answered doesn't keep a session alive, even for a long reply. Datagrams are taken as they come, so a flood of them, from anyone, can cost a live console its session.

There's room for 256 sessions. When they're all taken, a hello replaces one that hasn't used a request number, or gets `error too-many-consoles` if there's none.

A reply doesn't name its session, so use a new port for each hello if you can. Otherwise a reply that the network delays can pass for the new session's. If a hello comes from the same address and port while a `store` is being saved, that store's reply is only given to a repeat.

## The sostenuto
Each keyboard has one, which keeps a chord sounding while the hands move on. Any console can work it, so a toe stud may have a session of its own.

- `latch KEYBOARD` catches every key that's down on that keyboard at that moment, whichever console holds it. A caught key stays down after its `release`. Keys that are pressed later aren't caught, unless another `latch` adds them, and nor are notes that a coupler brings.
- `unlatch KEYBOARD` frees all of that keyboard's caught keys. Those that have been released come up together. One that's still pressed, or has been pressed again, stays down until its next `release`.

Both reply `ok`, even with nothing to catch or free. A caught key counts as *held* by the console that pressed it, in `why`, `state` and the history, where its `up` line is in the entry in which it really comes up. It draws wind and follows the knobs like any held key. The sostenuto isn't a knob, so `cancel`, `store`, `recall`, `drawn` and `layout` ignore it, and a restart forgets it.

**A console that vanishes or says `bye` leaves no note stuck.** Its own keys come up, caught or not. The keys that it latched are freed, unless a console that's still there has caught them too. So a toe stud has to ping while it's down, like any other console.

## The history
Any console can read it. Entries are numbered from 1 at each start, and aren't saved. MS is whole milliseconds since the start. Each entry has one of two headings:
- `request NUMBER MS CONSOLE WORDS`, for each request that's refused with `error`, and each that's carried out except polls and `ping`. WORDS is the command as sent, single-spaced, with `?` for each character that isn't printable ASCII, cut to 100 characters. Hellos, and repeated, late, early or waiting requests, make no entry. A `store` is entered when it takes the knobs, and again if its save fails.
- `vanish NUMBER MS`, when consoles are dropped and any key comes up, whether they held it or latched it. Those dropped together share an entry, timed when they stop drawing air.

Under it come these lines, in this order, where they apply. Consoles go by name, then parts in `layout`'s order, and notes upward.

| Line | There's one for |
|-|-|
| `error REASON` | A refusal, as in its reply |
| `up CONSOLE KEYBOARD NOTE…` or `down CONSOLE KEYBOARD NOTE…` | Each session and keyboard whose keys really moved, even if another console holds them |
| `off KNOB…`, then `on KNOB…` | The knobs that really moved |
| `silent RANK NOTE…`, then `speak RANK NOTE…` | Each rank with pipes that stopped or started |
| `wind BELLOWS PRESSURE` | Each bellows that feeds one of those pipes, at that moment |

An *item* is a note or a knob in one of those lines. A reply to `history` has at most 100 entries, and ends early after the one that brings it to 1,000 items. A last line, `more COUNT`, counts any newer entries. The oldest entries are dropped, whole, as needed to keep at most 100,000 entries and 2,000,000 items. If any that you asked for are gone, the first line is `lost COUNT`.

To keep a copy of the organ's state, ask for `state`, and apply the entries after its number. After `lost` or `no-session`, begin again from `state`. Two sessions can have the same name, so count a key once for each `down`. An entry is never split, so on a huge organ one can take hundreds of parts, as `state` can.

## Running the server
There's no sign-in, so anyone who can reach the port may play. Listen only on a network that you trust. Ctrl-C or SIGTERM stops the server. Stored combinations outlast a restart, but keys, stops and wind don't.

| Option | What it gives |
|-|-|
| `--listen HOST:PORT` | Where consoles send their datagrams. It's required |
| `--organ FILE` | The file that describes the organ. It's required |
| `--data DIR` | The folder in which combinations are kept, which is `data` by default |
| `--timeout TIME` | How long a console may be silent, which is `3s` by default |

### The warnings at a first start
These come from the library that keeps the combinations, and go to standard error.

- `app: WARNING: the data folder has no store` means that there are no combinations yet. If you see it at a later start, the server is looking in the wrong folder. Once you have combinations to keep, set `DATA_THERE=1` in the environment, and it will refuse to start without them.
- `journal: state wasn't in data, so a new empty one was created there` says that it has made the files for them.
- `backup: the server doesn't know of any backup` comes at every start, and means that nothing copies the combinations off this machine. If you can do without a backup, set `BACKUP_SENT=none` to silence it.

### Exit codes
| Code | What it means |
|-|-|
| 0 | You stopped it |
| 1 | It failed for a reason that isn't below, as when the port is in use or memory is short |
| 2 | An option or the organ file is wrong, or `DATA_THERE` is set and the data is missing |
| 3 | Another server is using the data folder |
| 4 | The data is damaged |

Stet's runtime has a few of its own: 101 after a panic outside any request, 102 if memory runs out before the organ notices, and 143 if stopping it interrupted a write.

### Memory
The memory limit is `STET_MEMORY`, as in `STET_MEMORY=128M`, or else the container's or the machine's. The organ can keep about three quarters of it. Near that, a `store` that would add to what's kept gets `not-saved`, which leaves some room to play. If the organ runs out anyway, it writes a line to standard error that says that memory is short, and exits with 1. Stored combinations survive. If they alone are too large for the limit, it exits as soon as it has started.

These figures are for a full history, every knob on every piston, and 256 consoles.

| Organ | It takes about | Give it a limit of |
|-|-|-|
| The village organ | 85 MB | `128M` |
| The largest, in [test/organs.py](test/organs.py) | 870 MB | `1200M` |

Each console's latest reply is kept, and the largest organ's figures allow 250 KB for each. Give it more if hundreds of consoles will hold every key and ask for `state`, which then takes over 1 MB.

### A slow disk or machine
A slow disk holds up only the requests that get `busy`. The combinations and the log are written by a thread of their own, so the rest are answered as usual.

The organ can't answer while its whole process is held up, as when the machine swaps to a slow disk, or while Stet's runtime writes a warning of its own to a log that's stalled. That time doesn't count against any console, and one that has really gone vanishes at most one timeout after the organ can answer again. The organ notices a pause by missing a tick of 100 ms, so up to 200 ms of one can pass for ordinary time.

## What's proved and what's only tested
What's *proved* holds for every organ and every order of requests, and Stet's prover has checked it. What's *tested* has been tried on examples and on generated cases.

| You rely on | It's proved that | It's only tested that |
|-|-|-|
| The right pipes | A pipe sounds exactly while a held key reaches it, and couplers can't loop | The organ has just the parts in your file |
| Your commands | A valid command moves just the keys and knobs that it should, and any other is refused and moves none. A repeat isn't carried out again | A repeat gets the right reply |
| No stuck notes | When the organ catches up with the clock, a console that's past its deadline is gone, with its keys and latches | The organ catches up between requests too, reads requests in time, and exits if memory is short |
| Combinations | A recall sets all of its knobs together, or none | The right combination comes back from the disk, even after a crash |
| Reasons | A pipe has a reason exactly when it sounds, and each reason is true | The reply has one line for each |
| Wind | A shared pipe draws its air once, and more pipes never raise the pressure | The flows and pressures are the right ones |
| The history | Each step that moves a key, a knob or a pipe makes one entry, which never changes. A page of entries has no hidden gap | The entries' times and pressures are right |

The proofs start from a parsed request and the organ as it was read, and cover what the organ does and works out. Parsing a command, writing a reply's lines, cutting it into parts and sending it are only tested, as are the demo console and all that happens when memory is short.

The proofs are about calls that return, and trust Stet's libraries. Most indexes and sums, and that a new token isn't in use, are checked at run time. If such a check failed, that datagram would get no reply, and its change to the organ would be dropped.

### In detail
Each list has what's proved, and ends with what's only tested. `stet prove --list-claims` prints the claims themselves.

**Pipes and couplers**
- A pipe is counted as sounding exactly when a held key reaches it, through the couplers and stops that are on. Following couplers always ends, whatever rings they form.
- In an organ file that's accepted, no two parts of one kind share a name, and each stop and coupler keeps to the `low` and `high` notes of what it plays.
- *It's only tested* that the organ has just the parts in the file.

**Commands**
- A request that's next in order is carried out if it's valid, unless it has to wait for the disk. An invalid one gets `error`, and moves no key or knob.
- Only a `store` or a `recall` of a piston that's being saved has to wait, and a `store` while 64 are being saved. It gets `busy`, and moves only its console's deadline.
- `press` and `release` press and let go just the keys that they name, and `on` and `off` move just the knobs. `cancel` turns every knob off, and `bye` lifts all of that console's keys. Polls, `ping`, `store` and hellos move no key or knob.
- A repeated, late or early request changes nothing, except that a `busy` moves its console's deadline.
- *It's only tested* which reply such a request gets. That includes that a repeated `store` gets `busy` and then the save's true result, and that the last 64 stores' and refusals' replies are kept.

**The sostenuto**
- A key is held exactly while it's pressed, or is caught by the latch of a console that's still there.
- `latch` catches just the keys that are down on its keyboard, and `unlatch` frees just that keyboard's. Neither moves a knob. When a console vanishes or says `bye`, just its own keys and latches end. Nothing else catches or frees a key.
- `unlatch` never cuts off a key that any console is pressing. After a valid `release`, each key that it names is up for that console, unless it was caught.

**Vanished consoles**
- A console's deadline is one timeout after the server reads its hello, and then each request that uses up a number or gets `busy`.
- Only a pause of the organ puts a deadline off further, and it's allowed for before anyone is dropped. That leaves each console the time that it had left at the last catching up, less at most 200 ms.
- The organ catches up with the clock before each hello and request. Then a console that's past its deadline is gone with its keys and latches, and the others are otherwise untouched.
- No request changes another console's deadline or the keys that it presses. A hello can only displace a console that has used no request number, holds no key and has made no latch, when all 256 places are taken. It's refused only if there's no such console.
- The code that answers consoles never touches a file or the store, and writes to the log only to say that it's exiting.
- *It's only tested* that the server reads a request in time, and catches up between requests too. So is that it dates its last catching up rightly, and so allows for each pause just once, and that the answering code has a thread to itself, and so goes on while the disk stalls.

**Combinations**
- A `store` captures the knobs that it governs, as they are then. A recall sets every knob that it governs and no other, or else changes nothing. A stored combination is refused only if it names something that the organ no longer has there.
- The reply that's made when a save ends is `ok` only if the call that saves it has succeeded, trusting Stet's mailbox to carry the save and its result between threads. No request recalls or replaces that piston during the save, and afterward it's free again.
- If a new session begins at the same address and port during a save, that store's reply is marked not to be sent. No other reply is marked.
- *It's only tested* that a marked reply isn't sent, that a combination survives crashes and a bad disk, and that a recall reads back the right one.

**Reasons**
- The reply to `why` has lines exactly when the pipe sounds.
- Each reason is true: that console holds the key, which sounds the pipe through those couplers and that stop, and no way to that stop has fewer couplers.
- Every console, key and stop that sound the pipe have a reason, unless 1,000 are given. A key has one reason for each stop.
- *It's only tested* that the reply has exactly one line for each session and reason, and that the count in `more N` is right.

**Wind**
- After every hello, request and expiry, the air that's demanded of each bellows is the sum over its sounding pipes, each counted once.
- Of two copies of any organ, if one always sounds all the pipes that the other does, its gauges are never higher, however the pipes change and however long they sound.
- In each millisecond, a bellows gains no more than its blower gives and loses no more than is demanded. It fills when no pipe sounds, and can't stay full when one does. Its pressure stays between zero and its rating.
- *It's only tested* how much one pipe demands, what flow `wind` shows, at what pressure a bellows settles, and that the server runs the wind up to the right moments.

**The history**
- A request that uses up a number makes exactly one entry, with its console, its words and any refusal, unless it's a poll or a `ping` that isn't refused. So does a save that fails, and each dropping of consoles that brings a key up. Nothing else makes one, and no key, knob or pipe moves without one.
- An entry lists just the knobs and pipes that moved in its step, once each, and just the keys, under their consoles' names. So no pipe speaks twice without falling silent. `state` has just what's held, drawn and sounding.
- An entry never changes. The oldest are dropped only as needed to keep within 100,000 entries and 2,000,000 items.
- A page of the history has the entries that follow the number that it's given, with no gap, and ends just where the limits say. Its `lost` and `more` count all the rest. `history N` is refused exactly when N is beyond the newest entry.
- Making an entry changes nothing else in the organ, and reading moves no key, knob or air.
- *It's only tested* that an entry and `state` list a key exactly once for each session, that an entry's time, `wind` lines and quoted command are right, and that the replies to `history` and `state` give that page and that state, with the right numbers, words and order.

### The tests
`stet prove --thorough` checks the proofs, and `stet test --thorough --scripts` runs all of these but the last.

- src/model.tests compares `pipes`, `why`, `drawn`, `wind`, `history` and `state` with a slow model, on generated organs where three consoles play, latch keys, use pistons, leave and vanish.
- The scenes in src/scenes/ run the server on a simulated network and disk, with crashes, and with consoles that don't wait for replies.
- The scripts in test/ run the built server. They stall its writes, syncs and log with strace, limit its memory, send it datagrams back to back, start a second server on its data, and type into the demo console. One fills the history, and checks that playing is no slower. Another plays 65,536 pipes from 256 consoles, where with every knob on, and every key down or caught, a reply takes up to about 50 ms.
- The scripts in slow/ have the longest stalls of the disk, and try the memory limits above. Each says how to run it.
