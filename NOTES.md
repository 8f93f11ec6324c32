# Notes

## Open questions about the spec
None.

## Rules that must always hold
1. A pipe sounds exactly while at least one held key reaches it, even when stops change under a chord.
2. Couplers never feed back into an endless loop.
3. Recalling a combination changes its stops together, and one that I was told is stored isn't lost. I can learn how a store ended, even if I didn't wait for its reply.
4. No note is left stuck by a console that vanishes, by a lost, late or repeated datagram, or by anything that I type into the demo console. A key that wasn't caught comes up when I release it, and a console that has really gone vanishes even while the disk is slow.
5. No note is cut off that should go on: `unlatch` never lifts a key that I'm still pressing, nothing that I type into the demo console drops a note that I'm holding, and a slow disk never makes my console count as vanished.
6. The reason that I'm given for a pipe is true, and every sounding pipe has one.
7. Wind doesn't come from nowhere: more pipes never raise the pressure, and a shared pipe draws its air once.
8. If I take any `state` and apply the entries after it, I get exactly the keys, knobs and pipes of any later `state`. No change is entered twice or in part, so a recall is one step, and no pipe speaks twice without falling silent between. An entry never changes, and I never miss one without being told.
9. Keeping or reading the history never changes what sounds or the wind.
10. The organ never stays running while it can no longer take a key.

## Other rules
These are the ones that neither SPEC.md nor README.md gives.

### Decided by the owner
- A pipe doesn't fall silent when the wind fails. Only the pressure shows the shortage.
- A console's later requests wait behind one that's waiting for a piston. So on a slow disk its `release` is late by as long as the save takes.
- Consoles don't get fair shares of the server. One sender can take all 256 sessions, and seconds' worth of one console's polls on a huge organ can cost another its session.
- A console can't ask for one part of a long reply, and a repeat sends them all again. With Linux's default buffer, one that doesn't read them as they come never gets past about 90 parts.
- The N of `history N` may have 100 digits, and a longer one gets `bad-command`, since the history keeps each `error` line whole.

### Sessions
- When all 256 places are taken, it's the oldest unused session that a hello replaces.
- Each hello starts a new session, even under a name that's in use. So a console that reboots leaves its old keys down until the timeout, and `why` gives the same line twice if both sessions hold the key.
- A repeated `bye` gets `no-session`. So does a repeated `store` after it, though the save goes on and its reply is sent once.
- An address without a session is never sent more bytes than it sent.
- If the organ goes over 200 ms without looking at the clock, for any reason, all but 100 ms of that is added to every console's deadline. The wind and the history's times go on meanwhile.
- Consoles that vanish within 100 ms of one another may be dropped together. They all stop drawing air at the first one's deadline, even if that one held no key.

### Keys, knobs and wind
- A key that two consoles hold stays down until both let go. Pressing a key that's down, or releasing one that's up, does nothing.
- A `latch` catches a key for each session that holds it then, even if only an earlier latch holds it, and not for another that presses it later. It stays caught however often it's pressed and released.
- A stop that has one rank at several pitches counts as one stop in `why`.
- A keyboard's combination includes the couplers that are played from it, such as swell-to-great on the great.
- Combinations are saved by name. After the organ file changes, one that draws a knob that's gone is refused, and a new knob is turned off by those that govern it.
- Bellows start full.
- The organ file is refused if it repeats a name among parts of one kind (stops and couplers are one kind), refers to a part that isn't there, or has a bellows that holds less than 10 ms of its blower's air. Pressures, volumes and flows are whole numbers from 1 to 1,000,000.

### The history
- Entries' times never go backward.
- A `store` whose save fails is entered again even if its console has gone.
- Names are in ASCII order. Lines of keys go by keyboard and then by their notes, even for two sessions of one name.
- A heading ends at the console's name if the command is empty, and with a space if the cut at 100 characters falls after one. Bytes that aren't UTF-8 show as `?`.
- A single entry of over 2,000,000 items is lost at once, with all before it.

### Memory and the log
- Once 70% of the memory limit is in use, a `store` gets `not-saved` unless it replaces a combination that has at least as many knobs on. The organ exits past 75%, or as soon as any request, even a poll, has no room to be answered.
- The log can be late while the disk is slow. If 4,096 lines about consoles and saves are waiting, further ones are dropped.

### The demo console
- It has lost the organ when the port is closed, or a request goes 10 s without a whole reply or a `busy`.
- After a typed `bye` it stops pinging, and exits with 0 when its input ends. A further command makes it exit with 1, since that can't be carried out.
- If it had to repeat its `bye`, it takes `no-session` for `ok`, since the first reply may have been lost.
- A line that isn't UTF-8 or is too long isn't sent, so it makes no entry in the history.
