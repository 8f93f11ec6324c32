# Notes

## Open questions about the spec
None.

## Rules that must always hold
1. A pipe sounds exactly while at least one held key reaches it, even when stops change under a chord.
2. Couplers never feed back into an endless loop.
3. Recalling a combination changes its stops together, and one that I was told is stored isn't lost. I can learn how a store ended, even if I didn't wait for its reply.
4. A vanished console leaves no note stuck, and nor does a lost, late or repeated datagram. A slow disk never makes my console count as vanished, and one that has really gone still vanishes.
5. The reason that I'm given for a pipe is true, and every sounding pipe has one.
6. Wind doesn't come from nowhere: more pipes never raise the pressure, and a shared pipe draws its air once.
7. If I take any `state` and apply the entries after it, I get exactly the keys, knobs and pipes of any later `state`. No pipe speaks twice without falling silent between.
8. No change is entered twice or in part, so a recall is one step. An entry never changes, and I never miss one without being told.
9. Keeping or reading the history never changes what sounds or the wind.
10. `unlatch` never cuts off a key that I'm still pressing.
11. A key that wasn't caught comes up when I release it.
12. The organ never stays running while it can no longer take a key.
13. Nothing that I type into the demo console leaves a note stuck or drops one that I'm holding.

## Other rules

### Decided by the owner
- A ring of couplers is harmless, so no coupler or combination is ever refused for it. Couplers act through one another, but a note is transposed at most once on its way. So an octave coupler adds one octave, and doesn't climb the keyboard.
- A console has vanished when none of its requests has been carried out or told `busy` for 3 seconds, which the operator can change. Its keys come up, and the stops stay as they are.
- A pipe doesn't fall silent when the wind fails. Only the pressure shows the shortage.
- Stored combinations outlast a restart. Keys, stops and wind don't.
- A console can get again the reply to its latest request, its last 64 refusals, and those of its last 64 stores to finish. Any other gets `old`, so an earlier poll has to be asked anew, and an `error` that's followed by 64 more can be missed.
- A `recall` waits for a piston that's being saved, as does a second `store`, and that console's later requests wait behind it. So on a slow disk its `release` is late by as long as the save takes.
- A reply doesn't name its session, so one that the network delays past a new hello from the same port looks like the new session's. A console avoids that by using a new port for each hello.
- Anyone who can reach the port may play, and one sender can take all 256 sessions.
- Consoles don't get fair shares of the server. Datagrams are taken as they come, and a request's time counts from when it's read. So a flood, or seconds' worth of another console's polls on a huge organ, can cost a live console its session.
- A console can't ask for one part of a long reply, and a repeat sends them all again. With Linux's default buffer, one that doesn't read them as they come never gets past about 90 parts.
- The history doesn't tell two sessions of one name apart. Each has its own lines, so a reader has to count a key once for each `down`, as `state` does.
- The N of `history N` may have 100 digits, and a longer one gets `bad-command`, since the history keeps each `error` line whole.
- A caught key outlasts neither the console that pressed it nor the last one that latched it, and `bye` counts as going. So a one-off `latch` from the demo console lasts only while that runs.
- Repeating an answered request doesn't keep a session alive, even for a long reply.
- The demo console needs IPv4, a timeout of at least a second, and output that isn't blocked.

### The sostenuto
- `latch` catches every key that's down on its keyboard, whoever holds it, and no note that a coupler brings. Any console's `unlatch` frees them all.
- A key is caught for each session that holds it then. If another console presses the same key later, that one's isn't caught.
- A caught key stays caught however often it's pressed and released.
- A `latch` also catches the keys that are only down because of an earlier one. So they stay down while either latch's session lasts.
- Keys that are freed when a session ends behave as at an `unlatch`, and those that come up are in its `bye` or `vanish` entry.

### The history
- Entries are numbered from 1 at each start, aren't saved, and their times never go backward.
- Each request that's refused with `error` is entered, even a poll. So is each that's carried out, except polls and `ping`. Hellos, and repeated, late, early or waiting requests, aren't.
- A `store` is entered when it takes the knobs, and again if it ends in `not-saved` or `maybe-saved`, even if its console has gone.
- Consoles that are dropped together share an entry, if any key comes up. It's timed when they stop drawing air, at the first one's deadline, even if that one held no key.
- An entry lists only the keys, knobs and pipes that really moved, and the bellows of those pipes.
- Lines of keys go by name, then by keyboard, then by their notes, even for two sessions of one name. Names are in ASCII order.
- A heading ends at the console's name if the command is empty, and with a space if the cut at 100 characters falls after one. Bytes that aren't UTF-8 show as `?`.
- A reply to `history` ends after 100 entries, or after the one that brings it to 1,000 items.
- The oldest entries are dropped, whole, just as needed to keep at most 100,000 entries and 2,000,000 items. So a single entry of more items than that is lost at once, with all before it.

### The demo console
- It has lost the organ when the port is closed, or a request goes 10 s without a whole reply or a `busy`.
- After a typed `bye` it stops pinging, and exits with 0 when its input ends. A further command makes it exit with 1, since that can't be carried out.
- If it had to repeat its `bye`, it takes `no-session` for `ok`, since the first reply may have been lost.
- A line that isn't UTF-8 or is too long isn't sent, so it makes no entry in the history.

### The rest
- A key that two consoles hold stays down until both let go. Pressing a key that's down, or releasing one that's up, does nothing.
- There's room for 256 sessions. When it's full, a hello replaces the oldest session that hasn't used a request number, and is refused if there's none.
- Each hello starts a new session, even under a name that's in use. So a console that reboots leaves its old keys down until the timeout, and `why` gives the same line twice if both sessions hold the key.
- A repeated `bye` gets `no-session`. So does a repeated `store` after it, though the save goes on and its reply is sent once.
- If a hello comes from a console's address and port while its `store` is being saved, the reply is only given to a repeat.
- An address without a session is never sent more bytes than it sent.
- A stop that has one rank at several pitches gets one line of `why` for each console and key, by its shortest way.
- A keyboard's combination includes the couplers that are played from it, such as swell-to-great on the great.
- Combinations are saved by name. After the organ file changes, one that draws a knob that's gone is refused, and a new knob is turned off by those that govern it.
- Up to 64 pistons can be on their way to the disk. A further `store` gets `busy`.
- If the organ goes over 200 ms without looking at the clock, for any reason, all but 100 ms of that is added to every console's deadline. The wind and the history's times go on meanwhile.
- Once 70% of the memory limit is in use, a `store` gets `not-saved` unless it replaces a combination that has at least as many knobs on. The organ exits past 75%, or as soon as any request, even a poll, has no room to be answered.
- The log can be late while the disk is slow. If 4,096 lines about consoles and saves are waiting, further ones are dropped.
- Bellows start full. Consoles that vanish within 100 ms of one another may all stop drawing air at the first one's deadline.
- The organ file is refused if it repeats a name among parts of one kind (stops and couplers are one kind), refers to a part that isn't there, or has a bellows that holds less than 10 ms of its blower's air. Pressures, volumes and flows are whole numbers from 1 to 1,000,000.
