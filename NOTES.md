# Notes

## Open questions about the spec
- **Should a ring of couplers be refused, or made harmless?** It's made harmless, so no coupler or combination is ever refused for it. Couplers act through one another, but a note is transposed at most once on its way. So an octave coupler adds one octave, and doesn't climb the keyboard.
- **When has a console vanished?** When none of its requests has been carried out for 3 seconds, which the operator can change. Its keys come up, and the stops stay as they are.
- **Does a pipe fall silent when the wind fails?** No. The spec says that it sounds exactly while a key reaches it, so only the pressure shows the shortage.
- **Do stored combinations outlast a restart?** Yes. Keys, stops and wind don't.
- **Who may play?** Anyone who can reach the port. The spec has no accounts.

## Rules that must always hold
1. A pipe sounds exactly while at least one held key reaches it, even when stops change under a chord.
2. Couplers never feed back into an endless loop.
3. Recalling a combination changes its stops together, and one that I was told is stored isn't lost.
4. A vanished console leaves no note stuck, and nor does a lost, late or repeated datagram.
5. The reason that I'm given for a pipe is true, and every sounding pipe has one.
6. Wind doesn't come from nowhere: more pipes never raise the pressure, and a shared pipe draws its air once.
