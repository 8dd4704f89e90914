# framewatch

framewatch is a Linux program that watches the numbered frames of a film shot land in a folder. Many machines write those frames, and a revised render overwrites them in no particular order, so it's hard to tell when the shot is whole. The watcher lists the frames to redo, points out ranges that have stalled, and says when the shot is ready. If that stops being true, it withdraws the notice. It changes no file and keeps no state, so you can stop and start it at any time.

## Watching a shot
Build it with `stet release -o out/framewatch`. Then give it a folder and the frames' name, with a `#` for each digit. In this example, a shot is finished, and then a new ticket asks for two of its frames again:

    mkdir shot
    printf 'render 1\nframes 1-3\n' > shot/first.ticket
    for n in 1 2 3; do echo '[render 1] a picture' > shot/sh.000$n.exr; done
    out/framewatch shot 'sh.####.exr' &
    sleep 5
    printf 'render 2\nframes 2-3\n' > shot/relight.ticket
    sleep 5
    kill $!

The watcher prints these lines, each after the time:

    wanted render 1: 1-3
    landed render 1: 1-3
    redo none
    ready 1-3
    withdrawn
    pending relight.ticket
    wanted render 1: 1; render 2: 2-3
    pending none
    outdated 2-3
    redo 2-3

With `--once`, it makes one report, and exits with 0 if the shot is ready, 1 if it isn't and 2 for an error. `--help` lists the other options.

## Where to run it
Run it on the machine that has the disk, as the frames' owner or as root. If a script acts on the ready notice or the exit code, add `--strict`.

Anywhere else, the watcher can't tell whether a file is still open. It lists such files as `unconfirmed`, and warns once on standard error.
- By default they count as finished once they've settled, so **a shot with unconfirmed files can be called ready while one is half written,** and such a frame can be on the redo list.
- With `--strict` they count as being written, so the shot isn't called ready.

On a client of NFS or SMB, every file is unconfirmed, so set `--settle` above the longest pause in a write. Other machines' changes are found there by polling, and by a rescan every 10 seconds (`--rescan`) and before each ready notice. It hasn't been tried on a real network mount.

"How it sees a write", below, gives the reasons and the finer limits.

## Tickets and frames
A **ticket** asks for a render. It's a file named `ANYTHING.ticket`, with a `render` line, a `frames` line, and any comments on lines that begin with `#`. A higher render number is newer. `frames` takes a list such as `4-5,7-8`, so you can paste in a redo list.

A ticket has no end mark, so **one that's cut short may be believed.** It can be cut within its list of frames, or just before its `layers` line, and then it covers every layer. If its `render` line is last, it can be cut within that number, as from 12 to 1, and old frames then pass.

A **frame** names its render with a tag such as `[render 2]` in its first 64 KiB. Put that in an uncompressed comment or text attribute of the image's header.

A **draft** is a temporary file for a frame. While one is being written, so is its frame. For the frame `sh.0003.exr`, these names count:

| The frame's name with | Such as |
|-|-|
| a dot before it, and anything or nothing after it | `.sh.0003.exr.Xk3p9a` |
| text after it that ends in `.tmp`, `.temp`, `.part`, `.partial` or `~` | `sh.0003.exr.812.part` |
| text just before its extension that ends in `.` or `_` and then `tmp`, `temp`, `part` or `partial` | `sh.0003.tmp.exr`, `sh.0003_part.exr` |

The number has to be padded exactly. **Any other name is ignored,** so a frame that's being written under one can be on the redo list, or in a ready shot.

## What it prints
A list is printed again whenever it changes, and as `none` once it has emptied.

| Line | Meaning |
|-|-|
| `ready` | Every frame in a ticket is finished, comes from the newest ticket that covers it and isn't suspect. Nothing is `writing`, `unticketed` or `pending`. |
| `withdrawn` | The shot is no longer ready. |
| `redo` | These frames are missing, outdated or suspect. |
| `wanted`, `landed` | These give the render that each frame should come from, and the one that it does. |
| `missing` | A ticket covers the frame, and there's no file. |
| `outdated` | It comes from an older render than its newest ticket's. |
| `suspect` | It has no tag, or it's too small. |
| `writing` | It, or a draft of it, is open for writing or changed in the last 2 seconds (`--settle`). With `--strict`, it may also be unconfirmed. |
| `stalled` | Nobody seems to be working on these frames. |
| `unticketed` | No ticket covers the frame, or its render is newer than all that do. It isn't redone, since that could destroy newer work. |
| `unreadable` | The frame can't be read. |
| `unconfirmed` | These frames and tickets may still be open. The line comes again with each ready notice that it applies to. |
| `pending` | These tickets are being written or can't be used. |
| `waiting` | With `--layers`, these layers aren't ready. |
| `problem` | This says why a frame or a ticket can't be used, once, when the problem arises. |

## Stalls
A range is a run of missing, outdated or `writing` frames that are wanted from one render. It stalls when neither its frames, the frame on each side nor its tickets have changed for 10 minutes (`--stall`). Frames that are being written with no ticket make up ranges of their own.

A change to one of that render's tickets counts only if the ticket covers a frame of the range, before or after the change. If the range runs across several tickets, the change puts off only those tickets' parts that it touches. So with 4-5 long dead, a new ticket for 5-10 puts off the stall, but one for 6-10 doesn't. Work on a frame counts for the whole range, so once frame 8 is begun, none of 4-10 is stalled.

## Frames that are too small
Only up-to-date frames are judged by size, and only against each other. A frame is up to date if it's finished and comes from the newest ticket that covers it. It's too small if either of these holds:
- It's under half the size (`--suspect-below`) of most of those within 10 frames of it (`--neighbors`). A distance in the tens of thousands slows every report, to several seconds for 10,000 frames.
- It's under a tenth of the size of one before it and of one after it, however far away they are.

If `--suspect-below` is under 10, that share replaces the tenth, so 0 turns off both rules. `--allow-small` exempts frames from both.

The watcher doesn't decode pictures, and size can't always tell a bad frame from a dark one:
- A long small stretch at a shot's very start or end can still pass. So can a stretch that's longer than `--neighbors` and keeps a tenth of the size, and a frame that's cut short but keeps half.
- An intended dip to black needs `--allow-small`, as a slate may. So do the frames between two far larger ones.

## Layers
If a shot lands as layers in one folder, put `{layer}` in the pattern and name them in one list:

    out/framewatch shot 'sh.{layer}.####.exr' --layers beauty,depth

Each layer is judged as a shot of its own, and its lines begin with its name, as in `layer beauty: redo 2-3`. Only the whole shot is called ready, when every layer is. A layer that no ticket covers holds it back, and a pending ticket holds back every layer. Files that fit no listed layer are ignored.
- A ticket with a line such as `layers beauty, depth` covers just those layers, and one without covers them all.
- `--allow-small '1001;matte:1020-1040'` exempts 1001 in every layer, and 1020 to 1040 in the matte too.
- `--shot-redo` adds a plain `redo` line, for jobs that render every layer of a frame afresh. It has the frames that are on any layer's redo list, even if they're good, unticketed or unreadable in the rest. But **a frame is left off while it's `writing` in any layer,** since the job would write over that file.

## How it sees a write
The kernel's inotify reports an ordinary write as it happens. A withdrawal may still wait for a rescan to end, which takes about a second for 100,000 frames.

**Polling.** inotify doesn't report a write through a mapping, or by a hard link in another folder. So the watcher also polls each finished file four times a second, or once between reports while frames are landing. That takes about 3% of a core for 1,000 files, and is held to a tenth of one. Beyond a few thousand files, a round takes about a second for every 15,000 in a ready shot.

**The watcher's lease.** To learn whether a file is open, the watcher takes a read lease on it for a moment. Only the file's owner or root is given one, and only on a local disk. Events can't stand in for it, since they don't count a file's writers. So without that lease, a usable frame, draft or ticket is unconfirmed, unless its events show that it's being written:
- A reported write counts as going on until a close, however long its writer hangs.
- A new, empty file with no reported write counts as being written until `--stall` has passed. So a lock file with a draft's name holds its frame back that long, and a writer that takes longer over its first byte can have its frame put on the redo list.

Polling then goes by size and time alone, which a write through a mapping can leave as they were on some file systems, such as tmpfs.

**Files that another program holds.** A file server may hold a write lease on a file for a client. The watcher asks all such holders to let go, and then waits a quarter of a second at most. A file that's held for longer counts as being written. However many are held, a line comes within about a second of when it would with none. A holder that lets go, but takes its lease again within about 10 ms, can be taken for one that never let go. Its frame then counts as being written, and a ready notice is withdrawn.

## What's proved, and what's only tested
The proofs are about what the watcher concludes from what it has seen, for any tickets and files, and in each layer. **That it sees a change, and reports it in good time, is only tested.**

These things are proved:
- **Readiness.** A shot is ready exactly when some ticket covers a frame, no ticket is `pending`, and every frame that has a ticket or a file is finished, comes from the newest ticket that covers it and isn't suspect. With layers, it's ready exactly when every layer is.
- **Redo lists.** A layer's has exactly its missing, outdated and suspect frames, and never one that counts as being written. Other layers' files and tickets never change it. The list from `--shot-redo` has exactly the frames that "Layers" says, and asking for it changes neither readiness nor any other list.
- **Other lists.** The problems and the other lists have exactly what "What it prints" says, and no list's ranges can be merged any further. Given the changes that were recorded, `stalled` has exactly the frames that "Stalls" says.
- **Sizes.** A frame is too small exactly as the two rules above say, and `--allow-small` exempts it in just the layers that it should.
- **Open files.** A file that's seen to change counts as being written, and the shot isn't ready meanwhile. When it's next checked, it's finished exactly if it has settled, doesn't count as open and, with `--strict`, isn't unconfirmed. In a ready shot, each usable file is either closed, on the kernel's word, or unconfirmed. With `--strict`, they're all closed.
- **The record.** What's found in a file is recorded under the frame or ticket that its name stands for. Every finished ticket is taken into account, and so is every finished frame, unless a draft of it is being written. Nothing is made up. While a ticket is rewritten, its earlier text stands.
- **Reports.** Each goes by all that has been recorded, and is sent to be printed before the next. It has `withdrawn` exactly when the shot was ready and no longer is. It has `ready` only if the shot is ready, and always if it has become so, with exactly the tickets' frames, and with an `unconfirmed` line if any file is unconfirmed. Each list is given again when it changes, and each problem just when it arises.

These are only tested:
- reading the options, and passing them on
- reading names, tickets and headers, asking the kernel about a file, and waiting for holders
- noticing a change or a close, checking a file again once it has settled, and making a report: both that these happen, and how soon
- the times that `stalled` goes by, and handing it each change, with the layer's tickets and ranges
- putting the right list on each line other than `redo`, `waiting` and `ready`, which includes what's on the `unconfirmed` line
- the lines' text and order, the exit code, and that `--shot-redo` changes neither the other lines nor the exit code
- the withdrawal when the watcher fails

The tests include slow models, simulated machines that write at the same time, and real writers that hang, are killed, share a frame, hold hundreds of leases, write through a mapping or overflow the event queue, on shots of up to 100,000 frames. Real writers whose frames belong to another user are only tried when the tests run as root.

The compiler checks that the program only reads files, and only in the folder that it's given. That's checked again at run time.

## Working on it
Run `stet prove` for the proofs, and `stet test --scripts` for the tests. Each module in src/ has its tests beside it, src/scenes/ runs the whole program on a simulated machine, and test/ runs the built one. NOTES.md has the rules that must always hold, and the finer ones that this page leaves out.
