# Notes

## Rules that must always hold
A shot without `--layers` counts as one layer.

1. I'm told that a shot is ready only when, in every layer, every frame is finished, isn't suspect and comes from the newest ticket that covers it in that layer. I am told once that's so.
2. When someone starts to overwrite a frame of a ready shot, in any layer and under its own name or a draft's, the notice is withdrawn, whatever leases are held on other frames.
3. A layer's redo list has every missing, outdated and suspect frame, and no other. Another layer's files, tickets and exemptions never change it.
4. I'm never told to redo a frame that's still being written, under its own name or a draft's.
5. `--shot-redo` adds one line, and changes neither another line nor the exit code. That line has exactly the frames that are on some layer's redo list and aren't being written in any layer.
6. A list of ranges is as short as it can be, and says exactly the frames that it stands for.
7. The watcher never changes my frames or tickets.
8. A shot is never called ready while an up-to-date frame that I haven't exempted is under a tenth of the size of up-to-date frames on both sides of it in its layer, or under `--suspect-below` if that's lower.
9. If the watcher can't tell that every writer has closed a file, a ready notice comes with a line that says so. With `--strict`, there's no ready notice.
10. No layer that I name is left unwatched.
11. A ticket for other frames never puts off a range's stall.

An unconfirmed file looks just like a finished one, so rules 1, 3 and 4 can't all hold of it. By default it's taken to be finished, under rule 9, because refusing would leave those users with no notice ever.

## Other rules
**Tickets**
- A ticket's name ends in `.ticket`, in any case, and doesn't begin with a dot. One over 16 MiB is a problem, and isn't read.
- File times play no part in which ticket is the newest, since machines' clocks differ and a copy changes them.
- The shot is the frames that its tickets name, so those between two tickets' ranges aren't holes.
- Two tickets for one render add up. Removing a ticket cancels it, and the next newest takes over.
- A ticket counts once it has settled. A damaged one is left out of the lists.
- Frame and render numbers aren't negative, and have at most 18 digits.

**Frames and drafts**
- If a frame has several tags, the first counts.
- An empty frame that's closed is suspect, even if it only reserves the name, since a crash leaves the same.
- An up-to-date frame counts in judging other frames' sizes even if it's exempt, suspect, from another render or beyond a gap between tickets.
- Subfolders are ignored, but one that's named like a frame or a ticket is a problem.
- A symbolic link in a frame's place is unreadable, because changes to its target wouldn't be reported.
- A frame's number is the whole run of digits, so `sh.12345.tmp.exr` is frame 12345's draft, and `sh.00037f.tmp.exr` is ignored. Its extension begins at the last dot after that number, and with no such dot it has none.
- A draft that's closed and has settled is ignored, but for being listed as its frame if it's unconfirmed. With `--strict`, that holds its frame back until it's removed. A draft that isn't a regular file, or gives an error when it's examined, is never unconfirmed.

**Writing**
- A frame whose writer has hung is judged only once that writer closes it or dies.
- A removed frame counts as being written until the settling time has passed, since many programs remove a file to overwrite it.
- A change of a file's modification time counts as a write. A change of its mode or a new hard link to it doesn't.
- Where the kernel can say who has a file open, opening it for writing counts as starting to overwrite it, even if nothing is written.
- Where the kernel can't say, a reported write ends not only with a close, but when the file is replaced or removed, or the event queue overflows. If it's still there, it's then unconfirmed. Setting just its modification time, as `touch -c -m` does, is reported as a write.
- A new, empty file's `--stall` runs from when it appeared, even if it's then filled with no reported write. With `--strict` it's then listed as unconfirmed, and still counts as being written.
- The watcher holds its own lease on a file for a few microseconds, up to four times a second. A writer that opens the file just then waits, or gets EAGAIN if it asked for O_NONBLOCK. If the watcher is suspended just then, as by Ctrl-Z, that file's writer waits until the kernel breaks the lease, which is 45 seconds by default.

**Layers**
- A layer's name is an ASCII letter and then any letters, digits or `_`. Case matters, and it can't be `none` or be listed twice.
- The pattern has `{layer}` once, with something besides digits between it and the `#`s.
- If a file's name fits several layers, being a frame beats being a draft. Then the longest layer name wins, and then the one that's listed first.
- An empty or second `layers` line in a ticket is a problem. So is any such line without `--layers`, and so are names that `--layers` doesn't list, which get one problem between them.
- Spaces are allowed around the names in a ticket's `layers` line and the parts of `--allow-small`, but not in `--layers`. An empty name or part is refused in all three.
- A report begins with the whole shot's `withdrawn`, `problem`, `pending` and `unconfirmed` tickets. Then come each layer's other lists, in the order of `--layers`, then the shot's `redo`, then `waiting`, and last `ready`, with the frames that are covered in any layer.
- The shot's `redo` line is in the first report, even if it's empty. Without `--layers`, `--shot-redo` changes nothing.

**Stalls**
- A change to a ticket puts off a stall only in the layers that the ticket then covers, and only of frames that are wanted from the render that it then names. Removing or damaging a ticket puts off none.
- A stall may be reported as much as `--rescan` late. At the start, it's timed from the files' modification times.

**Running**
- `--layers` and `--allow-small` each take one list, and are refused if they're repeated. For any other option, the last value wins.
- The first report comes after the settling time. While the shot isn't ready, reports are at least a second apart.
- If the folder is removed, moved or replaced, a ready notice is withdrawn and the watcher exits with 2. A signal ends it with no further line.
