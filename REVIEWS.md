# Reviews

## 2027-01-09, of d154fff (after the sostenuto)
One bug, found by playing the built server over real sockets.

### Bug: a slow disk can cost live consoles their sessions and their notes
**Input.** Start the village organ with the usual timeout of 3 s, and stall its writes to disk for 4 s:

    strace -f -p PID -e trace=pwrite64 -e inject=pwrite64:delay_enter=4000000

Console `a` sends `on principal-8`, and `b` sends `press great 60`. Then every half second, `a` sends the same `store 1`, and `b` sends a `ping` with its next number.

**The right answer.** `b` gets `ok` for each ping and keeps its note. `a` gets `busy`, and then `ok`. Rule 4 in NOTES.md says "A slow disk never makes my console count as vanished", and README.md says that only a `store` or a `recall` waits for the disk. The owner accepted such a loss from a flood or from heavy polls, but not from the disk.

**What it did.** Nobody got a reply for 4 s. Then all ten of `b`'s pings got `no-session`, and so did `a`'s repeats. The history has `vanish 4 3000 / up b great 60 / silent principal 60`, so it blames a console that never stopped sending. The piston was saved.

Two other slow disks do the same. To reproduce them, change the `strace` options:
- **A sync that's slow and then fails** (`-e trace=fsync,fdatasync -e inject=fsync,fdatasync:error=EIO:delay_enter=4000000:when=1`). One `store 1` got `maybe-saved`, and `b`, which was polling five times a second, waited 4 s and got `no-session`.
- **Slow syncs alone, after many stores** (`-e trace=fsync -e inject=fsync:delay_exit=4000000`). With all 11 stops on, `a` sent `store 1` and `b` sent `ping` in turn. At about the 27,700th store there was no reply for 20 s, and both consoles were dropped.

When only an ordinary store's sync is slow (`fdatasync`, by 4 s), all goes as it should.

### For the owner to decide
None of these breaks a written rule.
- **A toe stud's `bye` frees its chord,** as does its vanishing, where the ticket says "until an `unlatch`". So does the player's. It works as the two open questions in NOTES.md say, and they still need an answer.
- **A console that keeps asking for a long reply loses its session.** The limit of about 90 parts is accepted, but a repeat doesn't count as a sign of life either. With Linux's default buffer, and reading only after a pause, I got the same 92 of a `pipes` reply's 165 parts each time, and then `no-session`. That brings the console's keys up.
- **The demo console gives up after 10 s of `busy`.** With a sync of 12 s, it ended with a traceback and "the organ doesn't answer", though the organ had been answering, and saved the piston.

### Also tried, with nothing wrong
- 60,000 random commands on 120 generated organs, against a model written for this review. Five consoles, some of one name, pressed, latched, stored, recalled and left, among rings of couplers and parts with names like `ok`, `more` and `60`. Each step compared the reply, a repeat, an early request, the new entry (but for its time and pressures), `state`, `pipes` and a `why`.
- Toe studs and players that vanish in turn, another console's token, a 257th console, IPv6, and timeouts from 1 µs to 1,000 years.
- Odd words and numbers, bytes that aren't text, datagrams of 8,192 and 8,193 bytes, and organ files that are cut short, doubled, misspelled or empty.
- 29,000 recalls sent right behind their stores while four other consoles stored, and 30 stops and kills during bursts of stores. No store that got `ok` was lost.
- A full disk, a failed sync, a second server on one folder, and data that's linked, or replaced or removed while in use. Damaged data was refused, or mended with nothing lost. The exception is a file whose end is cut off after a kill, which loses its last store with only a line in the log.
- The wind's sag and recovery under light and heavy chords.
- The 65,536-pipe organ with all 9,999 pistons full (700 MB, and 1.4 s to restart), and 256 consoles with every key caught. The slowest reply took 57 ms.

### What README.md calls proved
One sentence said too much: that a repeated `store` gets its own reply. In a scratch copy, I made every repeated or early request get `ok`, even a store that had failed, and all 205 claims were still proved. The program itself answers these rightly.

## 2027-01-09, of 7e05269 (the same code, a second look)
Three bugs, each of which needs an unusual setting: a memory limit, a very slow disk, or bad input to the demo console. The slow disk's bug above is still there.

### Bug 1: under a memory limit, the organ stops answering for good, with its notes stuck
**Input.** Start the village organ with `STET_MEMORY=64M`, which stands for a container of that size. Console `a` turns on all 17 knobs, and `b` sends `press pedal 40` and goes on pinging. Then `a` sends `press great 60` and `release great 60` in turn, which takes 2 s to reach the fault.

**The right answer.** Each request gets a reply, and if `a` goes quiet, it vanishes and the others play on. Rule 9 in NOTES.md says "Keeping or reading the history never changes what sounds", and rule 4 that no note is left stuck. README.md asks for no amount of memory. A server that can't go on should at least exit, so that it can be restarted.

**What it did.** At about the 60,200th request, `a` got no reply, and the log had the panic "the shared state can't grow". From then on no `press` or `release` was answered. `b`'s polls worked for 3 s more, until `a`'s deadline, and then nothing did, not even a hello. A minute later the process was still running like that, and logging ten panics a second. With 96 MB or more, the same play is fine.

Pistons can bring it on under a larger limit. With `STET_MEMORY=512M` and the organ of test/largest_organ.py, turn every knob on, and store on pistons 1, 2, 3 and so on. `store 5638` rightly got `not-saved`, but after that a `press` got no reply. A restart brought the organ back.

### Bug 2: a store's sync that takes over a minute drops every console
**Input.** As for the last review's bug, but stall only an ordinary store's sync, which that review found safe at 4 s:

    strace -f -p PID -e trace=fdatasync -e inject=fdatasync:delay_exit=70000000:when=1

`a` sends `on principal-8`, and `b` sends `press great 60`. About twice a second, `a` repeats one `store 1`, and `b` sends a new `pipes`.

**The right answer.** `a` gets `busy` until the save ends, and `b` keeps its note, by rule 4.

**What it did.** That held for 60 s. Then nobody got a reply until the sync ended, at 70 s, and both consoles were dropped, with `vanish 4 62734 / up b great 60` in the history. The piston was saved. Stalls of 8, 25 and 45 s were handled rightly. Try this case too when the last review's bug is fixed.

### Bug 3: the demo console can leave a note stuck, or drop a held one
**A byte that isn't UTF-8.** `PYTHONIOENCODING` makes Python read input as it does in a locale such as en_US.UTF-8:

    (echo on principal-8; echo press great 60; sleep 1; printf 'on fl\xfbte\nrelease great 60\n') |
      PYTHONIOENCODING=utf-8 python3 demo/console.py 127.0.0.1:9000

It should print `error bad-command` and go on, or else exit, so that the key comes up. It printed a traceback, read no more input, and went on pinging. 30 s after its input had ended, it was still running, and `why principal 60` gave `demo great 60 principal-8`.

**Blank lines.**

    (echo on principal-8; echo press great 60; for i in $(seq 12); do sleep .3; echo; done; echo pipes) |
      python3 demo/console.py 127.0.0.1:9000

`pipes` should give `principal 60`, as it does after a pause with no input. The console vanished after 3 s, printed `no-session`, and exited with 0.

### For the owner to decide
- **How much memory may the organ need?** With a full history, the village organ took up to 65 MB, and the largest with every piston full took 710 MB. README.md gives no figure.
- **The demo console exits with 0 after it loses its session,** and prints `no-session` for each remaining command. That also happens while its output is blocked for over 3 s, as by a pager, and when it's idle under `--timeout 400ms`. It can't reach an IPv6 address.

### Also tried, with nothing wrong
- The history's times and `wind` lines, which the last review didn't compare. On 40 organs with extreme bellows and flows, I replayed the wind from the entries alone, a millisecond at a time. All 6,748 pressures matched exactly, through 685 `vanish` entries.
- Eight consoles that don't wait for replies, with requests lost, doubled and delayed, and replies lost. All 12,000 commands were carried out once each and in order, and the replies agreed with the history.
- 256 live consoles at the usual timeout, on the village organ and the largest, and organs with up to 4,000 bellows. Nobody was dropped.
- 450,000 sessions in a row, with no growth in memory once the history was full. 60,000 stores on the largest organ, while its data was rewritten several times, delayed no `ping` by more than 4 ms.
- Recalls after the organ file was reordered, a knob or keyboard renamed, a stop moved to another keyboard, and the file put back.
- A data folder that already has other files, which were left alone, and listening on every address while consoles write to different ones.
