# framewatch

Watches the numbered frames of a film shot land in a folder, on Linux. It finds holes, stalled ranges, frames left over from older renders and frames that are suspiciously small. It says which to redo, and when the shot is ready. It keeps no state, so it can be stopped and started at any time.

Build it with `stet release -o out/framewatch`, and try it:

    mkdir shot
    printf 'render 1\nframes 1-6\n' > shot/first.ticket
    for n in 1 2 3 4 5 6; do echo '[render 1] a whole picture' > shot/sh.000$n.exr; done
    printf 'render 2\nframes 3-8\n' > shot/relight.ticket
    for n in 3 6; do echo '[render 2] a whole picture' > shot/sh.000$n.exr; done
    echo '[render 2]' > shot/sh.0007.exr
    out/framewatch shot 'sh.####.exr' --once

That prints these lines, each after the time:

    wanted render 1: 1-2; render 2: 3-8
    landed render 1: 1-2,4-5; render 2: 3,6-7
    missing 8
    outdated 4-5
    suspect 7
    redo 4-5,7-8

With `--once` it exits with 0 if the shot is ready, 1 if it isn't and 2 for an error. Without, it keeps watching, and prints a line again whenever it changes. `--help` lists the options. `--layers` and `--allow-small` each take one list, and are refused if they're repeated. For any other option, the last value wins.

## Tickets and frames
A **ticket** is a file named `ANYTHING.ticket`, with a `render` line, a `frames` line, perhaps a `layers` line (see Layers), and any comments on lines that begin with `#`. A higher render number is newer. `frames` takes a list such as `4-5,7-8`, so a redo list can be pasted in.

A **frame** names its render with a tag such as `[render 2]` in its first 64 KiB. Put that in an uncompressed comment or text attribute of the image's header.

A **draft** is a temporary file for a frame. While one is being written, so is its frame. For the frame `sh.0003.exr`, these names count:

| The frame's name with | Such as |
|-|-|
| a dot before it, and anything or nothing after it | `.sh.0003.exr.Xk3p9a` |
| text after it that ends in `.tmp`, `.temp`, `.part`, `.partial` or `~` | `sh.0003.exr.tmp`, `sh.0003.exr.812.part` |
| text just before its extension that ends in `.` or `_` and then `tmp`, `temp`, `part` or `partial` | `sh.0003.tmp.exr`, `sh.0003_part.exr`, `sh.0003.a1b2c3d4.temp.exr` |

The extension begins at the last dot after the frame number, and with no such dot the last row doesn't apply. The number is the whole run of digits, and has to be padded exactly. **Any other name is ignored,** so a frame that's being written under one can be on the redo list, or in a ready shot.

## What it prints
| Line | Meaning |
|-|-|
| `ready` | Every frame in a ticket is finished, comes from the newest ticket that covers it and isn't suspect, and no frame or ticket is `writing`, `unticketed` or `pending`. |
| `withdrawn` | That's no longer so. |
| `redo` | The missing, outdated and suspect frames. With `--layers`, each layer has its own, and `--shot-redo` adds one for the whole shot. |
| `wanted`, `landed` | The render that each frame should come from, and the one that it does. |
| `missing` | A ticket covers it, and there's no file. |
| `outdated` | It comes from an older render than its newest ticket's. |
| `suspect` | It has no tag, or it's too small (see below). |
| `writing` | It, or a draft of it, is open for writing or changed in the last 2 seconds (`--settle`). With `--strict`, it may also be unconfirmed. |
| `stalled` | A range of missing, outdated or unfinished frames. Neither they, the frame on each side nor their ticket has changed for 10 minutes (`--stall`). See Stalls. |
| `unticketed` | No ticket covers it, or its render is newer than all that do. |
| `unreadable` | The frame can't be read. |
| `unconfirmed` | The watcher can't tell whether these frames and tickets are still open (see Where to run it). It's printed again with each ready notice that it applies to. |
| `pending` | These tickets are being written or can't be used. |
| `waiting` | With `--layers`, the layers that aren't ready. |
| `problem` | Why a frame or a ticket can't be used. Each problem gets one line, when it arises. |

A list that has emptied is printed as `none`.

## Stalls
A range is a run of frames that one render has yet to deliver. A change to one of that render's tickets puts off its stall only if the ticket covers at least one of its frames, before or after the change. If a range runs across several tickets, the change puts off only those tickets' parts of it that it touches. So with 4-5 long dead, a new ticket for 5-10 puts off the stall, but one for 6-10 or 100-110 doesn't. A change to a frame still counts for the whole range, so once frame 8 is begun, none of 4-10 is stalled.

Frames that are being written with no ticket make up ranges of their own, which go by just their frames and the frame on each side. A finished, unticketed frame never stalls.

## Layers
If a shot lands as layers in one folder, put `{layer}` in the pattern and name them with `--layers`. Here only the beauty is relit:

    mkdir layered
    printf 'render 1\nframes 1-3\n' > layered/first.ticket
    for n in 1 2 3; do echo '[render 1]' > layered/sh.beauty.000$n.exr; done
    for n in 1 2 3; do echo '[render 1]' > layered/sh.depth.000$n.exr; done
    printf 'render 2\nframes 2-3\nlayers beauty\n' > layered/relight.ticket
    out/framewatch layered 'sh.{layer}.####.exr' --layers beauty,depth --shot-redo --once

That prints:

    layer beauty: wanted render 1: 1; render 2: 2-3
    layer beauty: landed render 1: 1-3
    layer beauty: outdated 2-3
    layer beauty: redo 2-3
    layer depth: wanted render 1: 1-3
    layer depth: landed render 1: 1-3
    layer depth: redo none
    redo 2-3
    waiting beauty

- **Names.** A name is an ASCII letter and then any letters, digits or `_`. Case matters, and it can't be `none` or be listed twice. The pattern has `{layer}` once, with something besides digits between it and the `#`s. Files that fit no listed layer are ignored. If a file's name fits several, being a frame beats being a draft, and then the longest layer name wins.
- **Tickets.** A ticket with a line such as `layers beauty, depth` covers just those layers, and one without covers them all. An empty or second `layers` line is a problem. So is a name that isn't in `--layers`, and any such line without that option.
- **Judging.** Each layer is judged as a shot of its own, sizes and stalls included, from its own files and the tickets that cover it. The shot is ready when every layer is. A layer that no ticket covers holds it back, and a pending ticket holds back every layer.
- **Small frames.** `--allow-small '1001;matte:1020-1040'` exempts 1001 in every layer, and 1020 to 1040 in the matte too.
- **One redo list.** The plain `redo` line comes from `--shot-redo`, and is for jobs that render every layer of a frame afresh. It has the frames that are on any layer's redo list, even if they're good or unticketed in the rest. But **a frame is left off while it's `writing` in any layer,** since the job would write over that file. The line is in the first report, and then whenever it changes. Without `--layers`, the option changes nothing.
- **What's printed.** First come the whole shot's `withdrawn`, `problem`, `pending` and `unconfirmed` tickets. Then come each layer's other lists, in the order of `--layers`, then the shot's `redo` if it's asked for, then `waiting`, and last `ready`, with the frames that are covered in any layer. A single layer never gets `ready` or `withdrawn`, and the exit code goes by the whole shot.

## Frames that are too small
Only up-to-date frames are judged by size, and only against each other. A frame is up to date if it's finished and comes from the newest ticket that covers it. It's too small if either of these holds:
- It's under half the size of most of the up-to-date frames within 10 of it. `--suspect-below` sets the share, and `--neighbors` the distance. A distance in the tens of thousands slows every report, to several seconds for 10,000 frames.
- It's under a tenth of the size of some up-to-date frame before it, and of some up-to-date frame after it, however far away those are. Exactly a tenth isn't under it. `--neighbors` has no effect on this.

If `--suspect-below` is under 10, that share replaces the tenth, so 0 turns off all judging by size. `--allow-small` exempts frames from both rules.

The watcher doesn't decode pictures, and size can't always tell a bad frame from a dark one:
- A long small stretch at a shot's very start or end can still pass. So can a stretch that's longer than `--neighbors` and keeps a tenth of the size, and a frame that's cut short but keeps half.
- An intended dip to black needs `--allow-small`, as a slate may. So do the frames between two far larger ones.

## Where to run it
It's best run on the machine that has the disk, as the frames' owner or as root. There inotify reports an ordinary write as it happens, and a lease tells whether a file is still open. A withdrawal may have to wait for a rescan to end, which takes about a second for 100,000 frames.

If a file server holds leases on files, the watcher asks it to let go of them all, and then waits a quarter of a second at most. A file that's held for longer counts as being written. However many are leased, a line comes within about a second of when it would with none.

inotify doesn't report a write through a mapping, or by a hard link in another folder. For those, the watcher polls each finished file's size, time and lease four times a second, or once between reports while frames are landing. That takes about 3% of a core for 1,000 files, and is held to a tenth of one, so beyond a few thousand files a round takes longer: about a second for every 15,000 in a ready shot. Without a lease it goes by size and time alone, which a write through a mapping can leave as they were on some file systems, such as tmpfs.

A user who isn't a file's owner or root is refused its lease. A write that inotify reports then counts as going on until a close. But events don't say how many writers a file has, so even one that was seen to be closed or renamed into place may still be open. So apart from such a write and a new, empty file (see below), every usable frame, draft and ticket without a lease is listed as `unconfirmed`, and the first brings a warning on standard error.
- By default they count as finished once they've settled, so **a shot with unconfirmed files can be called ready while one is half written,** and such a frame can be on the redo list.
- With `--strict` they count as being written, so **it says ready only where it's given leases:** as the files' owner or as root, on the machine that has the disk. Use it where a script acts on the ready notice or the exit code.

Without a lease, an empty file that a writer has just opened looks like one that was left by `flock` or a hard link. So in a running watcher, **a new, empty file with no reported write counts as being written until `--stall` has passed,** and is then judged like any other unconfirmed file. A lock file with a draft's name holds its frame back that long, and a writer that takes longer over its first byte can have its frame put on the redo list. One that hangs after writing something stays `writing`.

On a client of NFS or SMB, there are neither leases nor events for other machines' writes, so all files are unconfirmed, and `--strict` never calls the shot ready. Other machines' changes are found by polling, and by a rescan every 10 seconds (`--rescan`) and before each ready notice, so set `--settle` above the longest pause in a write. It hasn't been tried on a real network mount.

## What's proved
The proofs are about what the watcher concludes from what it has seen, for any tickets and files. **That it sees a change, and reports it in good time, is only tested,** like the other jobs listed at the end. With `--layers`, the rules for files and frames hold of each layer.

**Files**
- What's found in a file is recorded under the frame or ticket that its name stands for, and changes no other file's record. Drafts aside, no two names stand for the same frame of a layer.
- A file that's seen to change counts as being written, and the shot isn't ready meanwhile. When it's next checked, it counts as finished exactly if it has settled, isn't open and, with `--strict`, isn't unconfirmed.
- A file counts as open exactly when the system says so, or can't say and has reported a write with no close since. Where it can't say, so does a new, empty file with no reported write or close, until it's checked after `--stall` has passed.
- When a shot is ready, each usable frame, draft and ticket is either closed, on the system's word, or `unconfirmed`. With `--strict`, they're all closed.
- Every finished ticket is taken into account, and so is every finished frame's render and size, unless a draft of it is being written. Nothing is made up. While a ticket is rewritten, its earlier text stands.

**Frames**
- A shot is ready exactly when some ticket covers a frame, no ticket is `pending`, and every frame that has a ticket or a file is finished, comes from the newest ticket that covers it and isn't suspect. So no frame of a ready shot is older than any of its tickets asks for.
- The redo list has exactly the missing, outdated and suspect frames. It never has one that counts as being written, or that no ticket covers.
- A frame is too small exactly as the two rules under "Frames that are too small" say.
- An up-to-date frame that's under a tenth of the size of up-to-date frames on both sides of it is on the redo list, and the shot isn't ready. That's unless it's exempt, or passes a lower `--suspect-below`.
- The problems, and each other list but `stalled`, have exactly the frames or files that "What it prints" says.
- Given the changes that were recorded, `stalled` has exactly the frames that "Stalls" says. So a range whose frames and neighbors are idle is stalled, unless a ticket that has just changed covers one of its frames.
- A list's ranges have exactly its frames, are in order, and can't be merged any further.

**Layers**
- If a file isn't a ticket and its name fits several layers, it goes to a layer in which it's a frame, or else to the one with the longest name.
- A layer is judged from just its own files and the tickets that cover it, though any pending ticket holds it back. Other layers' files and tickets never change its redo list, or put off its stalls.
- A layer's exempt frames are exactly those in the parts of `--allow-small` that name it or name no layer.
- The whole shot is ready exactly when every listed layer is, and so not while a ticket or any layer's file is being written.

**Reports**
- Each report goes by all that has been recorded so far, and is sent to be printed before the next.
- A report has `withdrawn` exactly when the shot was ready at the last report, and no longer is.
- A report has `ready` only if the shot is ready, and always if it has become so since the last. That line has exactly the frames that the tickets cover in any layer, and comes with an `unconfirmed` line if any file is unconfirmed.
- A layer's `redo` line has exactly its redo list. It comes in the first report, and whenever that list changes.
- The shot's `redo` line, from `--layers` with `--shot-redo`, has exactly the frames that are on some layer's redo list and aren't being written in any layer. It comes in the first report, and then just when it changes.
- A `waiting` line has exactly the layers that aren't ready. It and the other lines are given again when they change.
- Given the same verdict on each layer, `--shot-redo` changes neither whether the shot is ready nor any other list.
- A report has a `problem` line for exactly those problems that are new since the last.

**Only tested**
- Reading the options, refusing a repeated list, and passing them on, including `--strict` and each layer's pattern and exemptions.
- Reading names, tickets and headers, asking the system about a file, and waiting for leases.
- Noticing a change or a close, checking a file again once it has settled, and making a report: both that these happen, and how soon.
- The times that `stalled` goes by, and handing it each change, with a ticket's earlier text, and the layer's tickets and ranges.
- Putting the right list on each line other than `redo`, `waiting` and `ready`. So what's on the `unconfirmed` line is only tested.
- The lines' text and order, the exit code, and that `--shot-redo` changes neither the other lines nor the exit code.
- The withdrawal when the watcher fails.

The tests include a frame-by-frame model, a model of the whole folder with and without layers, simulated machines that write at the same time, and real writers that hang, are killed, share a frame, hold hundreds of leases, write through a mapping or overflow the event queue, on shots of up to 100,000 frames. The real writers whose frames belong to another user are only tried when the tests run as root.

**Checked by the compiler, and again at run time:** the program may only read files, and only in the folder that it's given (package.stet).
