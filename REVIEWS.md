# Reviews

## 2027-01-07, a second review, of aa1b8ec
Two more bugs, both seen in the built program. The code hasn't changed since the first review, below, so its bugs and gaps still stand.

"Another user's" means a file with another owner, watched without CAP_LEASE, as in test/watch.py.

### 1. Another user's empty, closed file is `writing` for good, so a finished shot is never ready
**Input.** A job takes a lock beside its frame with flock(1), renders the frame and exits. The lock's name is a draft's. As root:

    mkdir shot
    printf 'render 1\nframes 1-3\n' > shot/a.ticket
    for n in 1 2; do echo '[render 1]' > shot/sh.000$n.exr; done
    timeout 90 setpriv --bounding-set=-lease --inh-caps=-lease \
      tmp/main shot 'sh.####.exr' --stall 30s &
    sleep 3
    flock shot/.sh.0003.exr.lock sh -c \
      "chown 4242 shot/.sh.0003.exr.lock; echo '[render 1]' > shot/sh.0003.exr"

**Right answer.** `unconfirmed 3` and `ready 1-3`, after the settling time. Every file is closed, and nothing was ever written to the lock. NOTES.md promises the notice in rule 1, and says that a closed, settled draft is ignored but for being unconfirmed. `--once` on the same folder, launched in the same way, prints those lines.

**What it did.** It printed `writing 3`, and later `stalled 3`, of a frame that had landed whole. Neither the rescans nor writing the frame again cleared it. `ready` came only when I removed the lock, 77 s later.

The same happens to an empty frame, and then **the redo list lacks it,** against rule 3 and "An empty frame that's closed is suspect". I saw that in two ways, each with another user's file:
- A job runs under `flock shot/sh.0003.exr`, and exits without writing.
- A job reserves the frame by a hard link to an empty, closed file, and never renders it.

Each time the watcher printed `writing 3`, `redo none` and then `stalled 3`. Forty seconds on, it still hadn't put the frame back on the list, while `--once` gave `suspect 3` and `redo 3`.

### 2. A hung writer outside the tickets holds the shot back, and is never called stalled
This one is minor, since `writing` does name the frame.

**Input.** A writer hangs on a frame just past the ticket's range:

    mkdir shot
    printf 'render 1\nframes 1-3\n' > shot/a.ticket
    for n in 1 2 3; do echo '[render 1]' > shot/sh.000$n.exr; done
    exec 3> shot/sh.0004.exr.tmp
    touch -d '1 hour ago' shot/*
    tmp/main shot 'sh.####.exr' --once

**Right answer.** `writing 4` and `stalled 4`. NOTES.md says that a frame whose writer has hung is "reported as stalled", with no exception, and this one is all that keeps the shot from being ready.

**What it did.** It printed `writing 4` and no `stalled` line, and exited with 1. With `frames 1-4` it does print `stalled 4`. A running watcher with `--stall 3s --rescan 1s` did the same for a frame that was open under its own name: no stall in 30 s, though a hung frame within the ticket got one in 3 s.

### More gaps for the owner to decide
README.md or NOTES.md names all but the first. I tried each, and the first review lists none of them.

A bad shot is called ready:
- `--layers depth --layers beauty` watches only beauty, with no warning. With every depth frame outdated, it printed `ready 1-3` and exited with 0.
- Another user's frame is open, 70% written and rightly `writing`. Then the event queue overflows, and the shot is ready at once, with an `unconfirmed` line. I caused that with 20,000 writes to two log files in the folder while the watcher was suspended.
- Another user's frame on tmpfs has 80% of its bytes zeroed through a mapping. The ready notice stands, with its `unconfirmed` line.
- A writer closes its frame between parts, and pauses for longer than `--settle`. The frame was on the redo list at 30% of its size, and the shot was ready at 60%.
- A whole draft, `sh.0003.exr.part`, is closed and waits to be renamed, as after a batch copy. The shot is ready with the old frame 3. If there's no old one, it's `redo 3`.

The wrong work is asked for, or work is held up:
- An empty, closed file that only reserves a frame's name gives `redo 3`, though its machine may be rendering.
- A ticket for beauty alone is cut short before its `layers` line. All of depth's good frames go on the redo list.
- A ticket has just landed, but kept a time of an hour ago, as `cp -p` or `mv` would leave it. `--once` calls its whole range stalled.
- The watcher is suspended while it holds a lease, and a writer of that frame waits 46 s. That took 318 tries on a shot of 1,000 frames.

### What else I tried, and found right
- 600 running watchers on layered shots, each compared with `--once` after a random series of changes, on ext4 and tmpfs, half with another user's files. The changes included cp, mv, ln, tar, install, dd, sed -i, fallocate, O_TMPFILE, swapped names, mappings and files held open. All agreed, though 18 runs that made a subfolder with a frame's, draft's or ticket's name had to wait for a rescan.
- A writer that goes on with a frame that has been replaced. Subfolders made, moved and removed during a write. Permissions taken from a frame and given back, and taken from the folder. A paused writer of another user's private draft, with `--strict`.
- Options before FOLDER, odd names for the folder and tickets, durations of centuries, a full or closed standard output, and sparse frames of exabytes.
- 100 layers of 1,000 frames, with 1,000 tickets: `--once` took 8 s, and a withdrawal 0.7 s. A ticket with two million ranges took 5 s, and 20,000 frames with their tags 60 KB in took 4 s.
- 40 s of overwrites with `--settle 1ms --rescan 1ms`. Open files stayed at 11, and memory at about 3 MB.

I didn't try a network mount, a real file server or rsync.

## 2027-01-07, of 35aed71
Two bugs, both seen in the built program.

### 1. Leases on many frames hold up the withdrawal, and every other line, for minutes
**Input.** A ready shot of 1,000 frames, watched with the default options. Another process opens frames 1-900 to read, and takes a write lease on each (`fcntl(fd, F_SETLEASE, F_WRLCK)`, ignoring SIGIO), as a file server may for a client that plays the shot. It's alive, and lets each file go 100 ms after it's asked to. Nine seconds later, when the 10-second rescan has begun, open frame 950 with truncation, write only its tag, and keep it open. Nobody has a lease on that frame.

**Right answer.** `withdrawn` and `writing 950`, within a few seconds. SPEC.md says that starting an overwrite withdraws readiness (rule 2 in NOTES.md). README.md allows a wait for a rescan, but puts that at about a second for 100,000 frames. With no leases, withdrawals came in about 10 ms.

**What it did.** It printed nothing for **100 seconds**, so `ready 1-1000` stood over a ten-byte frame, with no warning.

It's slower still if the holder has hung and never lets go:
- With 900 of 1,000 frames leased, `--once` took 270 s. With no leases, 10,000 frames take under a second and the settling time.
- With 200 of 240 leased, a running watcher was silent for 53 s. Frame 230, which had no lease, was removed, and `redo 230` came 93 s later.

### 2. A ticket for other frames hides a stall
**Input.**

    mkdir shot
    printf 'render 1\nframes 1-5\n' > shot/a.ticket
    for n in 1 2 3; do echo '[render 1]' > shot/sh.000$n.exr; done
    touch -d '1 hour ago' shot/*
    printf 'render 1\nframes 100-110\n' > shot/b.ticket
    tmp/main shot 'sh.####.exr' --once

**Right answer.** `stalled 4-5`. README.md calls a range stalled when neither its frames, the frame on each side nor "their ticket" has changed for 10 minutes. Their ticket is a.ticket, and b.ticket doesn't cover them. NOTES.md allows several tickets for one render.

**What it did.** It printed no `stalled` line. It does print `stalled 4-5` without b.ticket, or if b.ticket says `render 2`. A running watcher does the same. With `--stall 3s --rescan 1s` and a ticket for another frame of render 1 every 2 s, a dead range wasn't reported until the tickets stopped. So a farm that issues a render in chunks may hear of no stall until its last chunk is out.

### Gaps for the owner to decide
README.md or NOTES.md names each of these. I tried them, and each could hurt a user.

A bad shot is called ready, with no warning:
- A frame is cut off at 60% of its size, or frames 16-30 of 30 have 2% of the others' size.
- A ticket is cut short, from `frames 1-240` to `frames 1-24`. If its `render` line comes last, a cut from `render 12` to `render 1` passes the old frames too, which NOTES.md doesn't mention.
- Render 1's frames carry `[render 2]` in metadata before their own tag, as they might from a source plate. A ticket for render 2 then finds them all up to date.

A ready notice stands when it may not be true:
- Another user's frame is open and 70% written. The shot is ready and `--once` exits with 0, though with an `unconfirmed` line and a warning. `--strict` prevents this, but isn't the default.
- A frame is being overwritten under a name that isn't a known draft's, such as `sh.0003.exr.filepart`. If the frame is missing, it's on the redo list meanwhile.
- The watcher is stopped by SIGTERM, and its last line is still `ready`.
- FOLDER is a link, and is pointed at an unfinished shot. The withdrawal waited 9 s for the next rescan.

The wrong work is asked for, or none:
- With `--shot-redo`, beauty 3 is missing while depth 3 is held open. That gives `layer beauty: redo 3` and `redo none`, where TICKET.md says that one layer is enough. It's the open question in NOTES.md.
- With `--shot-redo`, beauty 3 is missing and depth 3 is from a newer, unticketed render. That gives `redo 3`, and the job would overwrite the newer depth.
- After `touch -c -m` on another user's frame, it stays `writing` and then stalls, so the shot isn't ready again.

### What else I tried, and found right
- 600 random layered shots against a model of my own, with overlapping tickets, drafts, open files and sizes at the limits. Every redo line and exit code agreed.
- Tickets with a byte-order mark, CR LF, damage or 18-digit ranges, and with names that aren't UTF-8 or have a line break. Tags at the 4 KiB and 64 KiB edges, and near misses. File times far in the past and the future.
- A folder that's reached by a link, renamed or removed, or has another shot inside it. Writes by a hard link, swapped frames, a pipe as a draft, and a start during the writing of another user's private draft.
- 400 runs of `--once`, six at a time, on a folder that's busy with other files, with some suspended midway. Over 800,000 opens with O_NONBLOCK, none of which met the EAGAIN that NOTES.md warns of.
- 100,000 frames with 10,000 tickets: `--once` took 10 s, and a withdrawal 3 s.

I didn't try a network mount or a real file server. The leases came from a script, and "another user" was a watcher without CAP_LEASE on files with another owner.
