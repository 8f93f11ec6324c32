# Notes

## Open questions about the spec
- **Should a ring of couplers be refused, or made harmless?** It's made harmless, so no coupler or combination is ever refused for it. Couplers act through one another, but a note is transposed at most once on its way. So an octave coupler adds one octave, and doesn't climb the keyboard.
- **When has a console vanished?** When none of its requests has been carried out or told `busy` for 3 seconds, which the operator can change. Its keys come up, and the stops stay as they are.
- **Does a pipe fall silent when the wind fails?** No. The spec says that it sounds exactly while a key reaches it, so only the pressure shows the shortage.
- **Do stored combinations outlast a restart?** Yes. Keys, stops and wind don't.
- **Which lost replies can a console get again?** That of its latest request, its last 64 refusals, and those of its last 64 stores to finish. Any other gets `old`, so an earlier poll has to be asked anew, and an `error` that's followed by 64 more can be missed.
- **Should a `recall` wait for a piston that's being saved?** It does, as does a second `store`, and that console's later requests wait behind it. So on a slow disk its `release` is late by as long as the save takes. The alternative is to refuse it at once.
- **Should a reply name its session?** It doesn't, so one that the network delays past a new hello from the same port looks like the new session's. A console avoids that by using a new port for each hello. The alternative is a new version of the protocol.
- **Who may play?** Anyone who can reach the port. The spec has no accounts, so one sender can also take all 256 sessions.
- **Should consoles get fair shares of the server?** They don't. Datagrams are taken as they come, and a request's time counts from when it's read. So a flood, or seconds' worth of another console's polls on a huge organ, can cost a live console its session. The alternative is a queue or a rate limit for each sender.
- **Should a console be able to ask for one part of a long reply?** It can't, and a repeat sends them all again. With Linux's default buffer, one that doesn't read them as they come never gets past about 90 parts.

## Rules that must always hold
1. A pipe sounds exactly while at least one held key reaches it, even when stops change under a chord.
2. Couplers never feed back into an endless loop.
3. Recalling a combination changes its stops together, and one that I was told is stored isn't lost. I can learn how a store ended, even if I didn't wait for its reply.
4. A vanished console leaves no note stuck, and nor does a lost, late or repeated datagram. A slow disk never makes my console count as vanished.
5. The reason that I'm given for a pipe is true, and every sounding pipe has one.
6. Wind doesn't come from nowhere: more pipes never raise the pressure, and a shared pipe draws its air once.

## Other rules
- A key that two consoles hold stays down until both let go. Pressing a key that's down, or releasing one that's up, does nothing.
- There's room for 256 sessions. When it's full, a hello replaces the oldest session that hasn't used a request number, and is refused if there's none.
- Each hello starts a new session, even under a name that's in use. So a console that reboots leaves its old keys down until the timeout, and `why` gives the same line twice if both sessions hold the key.
- A repeated `bye` gets `no-session`. So does a repeated `store` after it, though the save goes on and its reply is sent once.
- If a hello comes from a console's address and port while its `store` is being saved, the reply is only given to a repeat.
- An address without a session is never sent more bytes than it sent.
- A stop that has one rank at several pitches gets one line of `why` for each console and key, by its shortest way.
- A keyboard's combination includes the couplers that are played from it, such as swell-to-great on the great.
- Combinations are saved by name. After the organ file changes, one that draws a knob that's gone is refused, and a new knob is turned off by those that govern it.
- Up to 64 pistons can be on their way to the disk. A further `store` gets `busy`.
- Bellows start full. Consoles that vanish within 100 ms of one another may all stop drawing air at the first one's deadline.
- The organ file is refused if it repeats a name among parts of one kind (stops and couplers are one kind), refers to a part that isn't there, or has a bellows that holds less than 10 ms of its blower's air. Pressures, volumes and flows are whole numbers from 1 to 1,000,000.
