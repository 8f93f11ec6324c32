# Reviews

## 2027-01-09, of d154fff (after the sostenuto)
One bug, found by playing the built server over real sockets.

### Bug: a slow disk can cost live consoles their sessions and their notes
**Input.** Start the village organ with the usual timeout of 3 s, and stall its writes to disk for 4 s:

    strace -f -p PID -e trace=pwrite64 -e inject=pwrite64:delay_enter=4000000

Console `a` sends `on principal-8`, and `b` sends `press great 60`. Then every half second, `a` sends the same `store 1`, and `b` sends a `ping` with its next number.

**The right answer.** `b` gets `ok` for each ping and keeps its note. `a` gets `busy`, and then `ok`. Rule 4 in NOTES.md says "A slow disk never makes my console count as vanished", and README.md says that only a `store` or a `recall` waits for the disk. The owner accepted such a loss from a flood or from heavy polls, but not from the disk.

**What it did.** Nobody got a reply for 4 s. Then all ten of `b`'s pings got `no-session`, and so did `a`'s repeats. The history has `vanish 4 3000 / up b great 60 / silent principal 60`, so it blames a console that never stopped sending. The piston was saved.

Two other slow disks do the same. To reproduce them, change the `strace` options:
- **A sync that's slow and then fails** (`-e trace=fsync,fdatasync -e inject=fsync,fdatasync:error=EIO:delay_enter=4000000:when=1`). One `store 1` got `maybe-saved`, and `b`, which was polling five times a second, waited 4 s and got `no-session`.
- **Slow syncs alone, after many stores** (`-e trace=fsync -e inject=fsync:delay_exit=4000000`). With all 11 stops on, `a` sent `store 1` and `b` sent `ping` in turn. At about the 27,700th store there was no reply for 20 s, and both consoles were dropped.

When only an ordinary store's sync is slow (`fdatasync`, by 4 s), all goes as it should.

### For the owner to decide
None of these breaks a written rule.
- **A toe stud's `bye` frees its chord,** as does its vanishing, where the ticket says "until an `unlatch`". So does the player's. It works as the two open questions in NOTES.md say, and they still need an answer.
- **A console that keeps asking for a long reply loses its session.** The limit of about 90 parts is accepted, but a repeat doesn't count as a sign of life either. With Linux's default buffer, and reading only after a pause, I got the same 92 of a `pipes` reply's 165 parts each time, and then `no-session`. That brings the console's keys up.
- **The demo console gives up after 10 s of `busy`.** With a sync of 12 s, it ended with a traceback and "the organ doesn't answer", though the organ had been answering, and saved the piston.

### Also tried, with nothing wrong
- 60,000 random commands on 120 generated organs, against a model written for this review. Five consoles, some of one name, pressed, latched, stored, recalled and left, among rings of couplers and parts with names like `ok`, `more` and `60`. Each step compared the reply, a repeat, an early request, the new entry (but for its time and pressures), `state`, `pipes` and a `why`.
- Toe studs and players that vanish in turn, another console's token, a 257th console, IPv6, and timeouts from 1 µs to 1,000 years.
- Odd words and numbers, bytes that aren't text, datagrams of 8,192 and 8,193 bytes, and organ files that are cut short, doubled, misspelled or empty.
- 29,000 recalls sent right behind their stores while four other consoles stored, and 30 stops and kills during bursts of stores. No store that got `ok` was lost.
- A full disk, a failed sync, a second server on one folder, and data that's linked, or replaced or removed while in use. Damaged data was refused, or mended with nothing lost. The exception is a file whose end is cut off after a kill, which loses its last store with only a line in the log.
- The wind's sag and recovery under light and heavy chords.
- The 65,536-pipe organ with all 9,999 pistons full (700 MB, and 1.4 s to restart), and 256 consoles with every key caught. The slowest reply took 57 ms.

### What README.md calls proved
One sentence said too much: that a repeated `store` gets its own reply. In a scratch copy, I made every repeated or early request get `ok`, even a store that had failed, and all 205 claims were still proved. The program itself answers these rightly.
