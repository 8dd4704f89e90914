# Reviews

## 2027-01-07, of 35aed71
Two bugs, both seen in the built program.

### 1. Leases on many frames hold up the withdrawal, and every other line, for minutes
**Input.** A ready shot of 1,000 frames, watched with the default options. Another process opens frames 1-900 to read, and takes a write lease on each (`fcntl(fd, F_SETLEASE, F_WRLCK)`, ignoring SIGIO), as a file server may for a client that plays the shot. It's alive, and lets each file go 100 ms after it's asked to. Nine seconds later, when the 10-second rescan has begun, open frame 950 with truncation, write only its tag, and keep it open. Nobody has a lease on that frame.

**Right answer.** `withdrawn` and `writing 950`, within a few seconds. SPEC.md says that starting an overwrite withdraws readiness (rule 2 in NOTES.md). README.md allows a wait for a rescan, but puts that at about a second for 100,000 frames. With no leases, withdrawals came in about 10 ms.

**What it did.** It printed nothing for **100 seconds**, so `ready 1-1000` stood over a ten-byte frame, with no warning.

It's slower still if the holder has hung and never lets go:
- With 900 of 1,000 frames leased, `--once` took 270 s. With no leases, 10,000 frames take under a second and the settling time.
- With 200 of 240 leased, a running watcher was silent for 53 s. Frame 230, which had no lease, was removed, and `redo 230` came 93 s later.

### 2. A ticket for other frames hides a stall
**Input.**

    mkdir shot
    printf 'render 1\nframes 1-5\n' > shot/a.ticket
    for n in 1 2 3; do echo '[render 1]' > shot/sh.000$n.exr; done
    touch -d '1 hour ago' shot/*
    printf 'render 1\nframes 100-110\n' > shot/b.ticket
    tmp/main shot 'sh.####.exr' --once

**Right answer.** `stalled 4-5`. README.md calls a range stalled when neither its frames, the frame on each side nor "their ticket" has changed for 10 minutes. Their ticket is a.ticket, and b.ticket doesn't cover them. NOTES.md allows several tickets for one render.

**What it did.** It printed no `stalled` line. It does print `stalled 4-5` without b.ticket, or if b.ticket says `render 2`. A running watcher does the same. With `--stall 3s --rescan 1s` and a ticket for another frame of render 1 every 2 s, a dead range wasn't reported until the tickets stopped. So a farm that issues a render in chunks may hear of no stall until its last chunk is out.

### Gaps for the owner to decide
README.md or NOTES.md names each of these. I tried them, and each could hurt a user.

A bad shot is called ready, with no warning:
- A frame is cut off at 60% of its size, or frames 16-30 of 30 have 2% of the others' size.
- A ticket is cut short, from `frames 1-240` to `frames 1-24`. If its `render` line comes last, a cut from `render 12` to `render 1` passes the old frames too, which NOTES.md doesn't mention.
- Render 1's frames carry `[render 2]` in metadata before their own tag, as they might from a source plate. A ticket for render 2 then finds them all up to date.

A ready notice stands when it may not be true:
- Another user's frame is open and 70% written. The shot is ready and `--once` exits with 0, though with an `unconfirmed` line and a warning. `--strict` prevents this, but isn't the default.
- A frame is being overwritten under a name that isn't a known draft's, such as `sh.0003.exr.filepart`. If the frame is missing, it's on the redo list meanwhile.
- The watcher is stopped by SIGTERM, and its last line is still `ready`.
- FOLDER is a link, and is pointed at an unfinished shot. The withdrawal waited 9 s for the next rescan.

The wrong work is asked for, or none:
- With `--shot-redo`, beauty 3 is missing while depth 3 is held open. That gives `layer beauty: redo 3` and `redo none`, where TICKET.md says that one layer is enough. It's the open question in NOTES.md.
- With `--shot-redo`, beauty 3 is missing and depth 3 is from a newer, unticketed render. That gives `redo 3`, and the job would overwrite the newer depth.
- After `touch -c -m` on another user's frame, it stays `writing` and then stalls, so the shot isn't ready again.

### What else I tried, and found right
- 600 random layered shots against a model of my own, with overlapping tickets, drafts, open files and sizes at the limits. Every redo line and exit code agreed.
- Tickets with a byte-order mark, CR LF, damage or 18-digit ranges, and with names that aren't UTF-8 or have a line break. Tags at the 4 KiB and 64 KiB edges, and near misses. File times far in the past and the future.
- A folder that's reached by a link, renamed or removed, or has another shot inside it. Writes by a hard link, swapped frames, a pipe as a draft, and a start during the writing of another user's private draft.
- 400 runs of `--once`, six at a time, on a folder that's busy with other files, with some suspended midway. Over 800,000 opens with O_NONBLOCK, none of which met the EAGAIN that NOTES.md warns of.
- 100,000 frames with 10,000 tickets: `--once` took 10 s, and a withdrawal 3 s.

I didn't try a network mount or a real file server. The leases came from a script, and "another user" was a watcher without CAP_LEASE on files with another owner.
