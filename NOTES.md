# Notes

## Open questions about the spec
- Should a ticket for 6-10 put off the stall of 4-5, since the missing frames then run on as 4-10? It covers a frame of the longer range, but none of the one that had stalled, and chunks are often issued end to end. So rule 15 decides, and `stalled 4-5` stands. A ticket for 5-10 puts it off, and so does work on any frame of the joined range, as it always has.

## Rules that must always hold
1. I'm told that a shot is ready only when every frame is finished and comes from the newest ticket that covers it, and I am told once that's so and nothing is suspect.
2. When someone starts to overwrite a frame of a ready shot, under its own name or a draft's, the notice is withdrawn.
3. The redo list has every missing, outdated and suspect frame, and no other.
4. I'm never told to redo a frame that's still being written, under its own name or a draft's.
5. A list of ranges is as short as it can be, and says exactly the frames that it stands for.
6. The watcher never changes my frames or tickets.
7. A shot is never called ready while an up-to-date frame that I haven't exempted is under a tenth of the size of up-to-date frames on both sides of it, or under `--suspect-below` if that's lower.
8. If the watcher can't tell that every writer has closed a file, a ready notice comes with a line that says so. With `--strict`, there's no ready notice.
9. With `--layers`, I'm told that a shot is ready only when, in every layer, every frame is finished, isn't suspect and comes from the newest ticket that covers it in that layer. Starting to overwrite any layer withdraws the notice. Rules 3, 4 and 7 hold of each layer.
10. One layer's files, tickets and exemptions never change another layer's redo list.
11. The shot's redo line, from `--shot-redo`, never has a frame that no layer needs redone. It has every frame on any layer's redo list, except that by rule 4 it has none that's being written in any layer.
12. `--shot-redo` changes no other line, and never the exit code.
13. Leases on other frames never keep a ready notice standing once an overwrite has begun.
14. No layer that I name is left unwatched.
15. A ticket for other frames never puts off a range's stall.

An unconfirmed file looks just like a finished one, so rules 1, 3 and 4 can't all hold of it. By default it's taken to be finished, under rule 8, because refusing would leave those users with no notice ever. `--strict` is an option, and takes it to be still being written.

## Other rules
- File times play no part in which ticket is the newest, since machines' clocks differ and a copy changes them.
- The shot is the frames that its tickets name, so those between two tickets' ranges aren't holes.
- An unticketed frame isn't on the redo list: it isn't outdated, and redoing it could destroy newer work. But being unticketed or unreadable in one layer doesn't keep a frame off the shot's redo line if another layer needs it redone.
- A frame whose writer has hung is still being written. It's reported as stalled, and is judged once its writer closes it or dies.
- Frames and tickets have no end mark. Only a frame's tag and size are checked, and a ticket that's cut short within its list of frames is believed. So is one that's cut short just before its `layers` line, which then covers every layer.
- An empty frame that's closed is suspect, even if it only reserves the name, since a crash leaves the same.
- Two tickets for one render add up. Removing a ticket cancels it, and the next newest takes over.
- A ticket counts once it has settled. While one is rewritten, its earlier text stands. A damaged one is left out of the lists.
- A ticket's name ends in `.ticket`, in any case, and doesn't begin with a dot. One over 16 MiB is a problem, and isn't read.
- Frame and render numbers aren't negative, and have at most 18 digits.
- If a frame has several tags, the first counts.
- A digit just after a frame's number is part of it. So `sh.12345.tmp.exr` is frame 12345's draft, and `sh.00037f.tmp.exr` is ignored.
- If a name is a draft in two layers whose names are equally long, the one that's listed first gets it.
- Spaces are allowed around the names in a ticket's `layers` line and the parts of `--allow-small`, but not in `--layers`. An empty name or part is refused in all three.
- A ticket that names several unlisted layers gets one problem, which gives them all.
- A change to a ticket puts off a stall only in the layers that the ticket then covers, and only of frames that are wanted from the render that it then names. Removing or damaging a ticket puts off none.
- A frame's number has to be padded exactly as the pattern says. Other files, and subfolders, are ignored, but a subfolder that's named like a frame or a ticket is a problem.
- A draft that's closed and has settled is ignored, but for being listed as its frame if it's unconfirmed. With `--strict`, that holds its frame back until it's removed. A draft that isn't a regular file, or gives an error when it's examined, is never unconfirmed.
- A removed frame counts as being written until the settling time has passed, since many programs remove a file to overwrite it.
- A change of a file's modification time counts as a write. A change of its mode or a new hard link to it doesn't.
- A symbolic link in a frame's place is unreadable, because changes to its target wouldn't be reported.
- Where the kernel can't say who has a file open, a reported write counts as going on until the file is closed, replaced or removed, or the event queue overflows. If it's still there, it's then unconfirmed. Setting just its modification time, as `touch -c -m` does, is reported as a write.
- A new, empty file's `--stall` runs from when it appeared, even if it's then filled with no reported write. With `--strict` it's then listed as unconfirmed, and still counts as being written.
- An up-to-date frame counts in judging other frames' sizes even if it's exempt, suspect, from another render or beyond a gap between tickets.
- A suspect frame isn't stalled, since it has landed. A stall may be reported as much as `--rescan` late. At the start, it's timed from the files' modification times.
- The first report comes after the settling time. While the shot isn't ready, reports are at least a second apart.
- If the folder is removed, moved or replaced, a ready notice is withdrawn and the watcher exits with 2. A signal ends it with no further line.
- Where the kernel can say who has a file open, opening it for writing counts as starting to overwrite it, even if nothing is written.
- Only a lease shows that a file is closed, so asking the kernel about a file takes one for a few microseconds, up to four times a second. A writer that opens it just then waits, or gets EAGAIN if it asked for O_NONBLOCK. If the watcher is suspended just then, as by Ctrl-Z, that file's writer waits until the kernel breaks the lease, which is 45 seconds by default.
- If another program holds a write lease on a file, as a file server may for a client, the watcher's look asks it to let go. If it hasn't in a quarter of a second, the file counts as open for writing. All the holders are asked before any is waited for, so however many files are leased, every line comes within about a second of when it would with none.
