# Notes

## Open questions about the spec
- **Should a shot be called ready when the watcher can't tell whether its files are still open?** That's so for another user's files, and on a network mount. Rule 1 can't then hold both ways, nor can 3 and 4 together, since a paused writer's file looks just like a finished one. By default it's called ready with a warning (rule 8), because refusing would leave those users with no notice ever. `--strict` refuses, and could be made the default.
- **Should the watcher take leases at all?** They're the only sure sign that a file is closed, but they can get in a writer's way (see the last rules).
- **Should a frame be checked for being whole?** Only its tag and size are. So a frame whose writer was killed past halfway is called ready, and so is a long black stretch at either end of a shot. A length or an end mark in each frame would catch the first.
- **What do tickets and headers look like?** The spec gives no formats, so README.md defines them. A farm with its own would change `tickets.parse` and `headers.find_render`. A ticket has no end mark, so one that's cut short within its list of frames is believed.
- **What are the farm's temporary files called?** Only the drafts in README.md are known. A frame that's reserved by an empty file that's closed is on the redo list.
- **What makes a ticket the newest?** Renders are numbered, and the highest number is the newest. File times aren't used, since machines' clocks differ and a copy changes them.
- **What about a frame that no ticket accounts for,** because none covers it or its render is newer than all that do? It keeps the shot from being ready, but isn't on the redo list: it isn't outdated, and redoing it could destroy newer work.
- **Are the frames between two tickets' ranges holes?** No. The shot is the frames that its tickets name, and the ready notice lists them.
- **Does a suspect frame keep a shot from being ready?** Yes. A shot is never ready while there's something to redo.
- **Is a frame whose writer has hung on the redo list?** No, it's still being written. It's reported as stalled, and is judged once its writer closes it or dies.

## Rules that must always hold
1. I'm told that a shot is ready only when every frame is finished and comes from the newest ticket that covers it, and I am told once that's so and nothing is suspect.
2. When someone starts to overwrite a frame of a ready shot, under its own name or a draft's, the notice is withdrawn.
3. The redo list has every missing, outdated and suspect frame, and no other.
4. I'm never told to redo a frame that's still being written, under its own name or a draft's.
5. A list of ranges is as short as it can be, and says exactly the frames that it stands for.
6. The watcher never changes my frames or tickets.
7. A shot is never called ready while an up-to-date frame that I haven't exempted is under a tenth of the size of up-to-date frames on both sides of it, or under `--suspect-below` if that's lower.
8. If the watcher can't tell that every writer has closed a file, a ready notice comes with a line that says so. With `--strict`, there's no ready notice.

## Other rules
- Two tickets for one render add up. Removing a ticket cancels it, and the next newest takes over.
- A ticket counts once it has settled. While one is rewritten, its earlier text stands. A damaged one is left out of the lists.
- A ticket's name ends in `.ticket`, in any case, and doesn't begin with a dot. One over 16 MiB is a problem, and isn't read.
- Frame and render numbers aren't negative, and have at most 18 digits.
- If a frame has several tags, the first counts.
- A frame's number has to be padded exactly as the pattern says. Other files, and subfolders, are ignored, but a subfolder that's named like a frame or a ticket is a problem.
- A draft that's closed and has settled is ignored.
- A removed frame counts as being written until the settling time has passed, since many programs remove a file to overwrite it.
- A change of a file's modification time counts as a write. A change of its mode or a new hard link to it doesn't.
- A symbolic link in a frame's place is unreadable, because changes to its target wouldn't be reported.
- Where the kernel can't say who has a file open, a reported write counts as going on until the file is closed, replaced or removed, or the event queue overflows. Setting just its modification time, as `touch -c -m` does, is reported as a write. After any of those it's unconfirmed. An unconfirmed draft is listed as its frame.
- An up-to-date frame counts in judging other frames' sizes even if it's exempt, suspect, from another render or beyond a gap between tickets.
- A suspect frame isn't stalled, since it has landed. A stall may be reported as much as `--rescan` late. At the start, it's timed from the files' modification times.
- The first report comes after the settling time. While the shot isn't ready, reports are at least a second apart.
- If the folder is removed, moved or replaced, a ready notice is withdrawn and the watcher exits with 2. A signal ends it with no further line.
- Where the kernel can say who has a file open, opening it for writing counts as starting to overwrite it, even if nothing is written.
- Asking the kernel about a file takes a lease for a few microseconds, up to four times a second. A writer that opens it just then waits, or gets EAGAIN if it asked for O_NONBLOCK. If the watcher is suspended just then, as by Ctrl-Z, that file's writer waits until the kernel breaks the lease, which is 45 seconds by default.
- If another program holds a write lease on a file, as a file server may for a client, the watcher's look asks it to let go. If it hasn't in a quarter of a second, the file counts as open for writing.
