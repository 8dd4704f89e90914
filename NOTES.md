# Notes

## Open questions about the spec
- **What makes a ticket the newest?** Renders are numbered, and the highest number is the newest. File times aren't used, since machines' clocks differ and a copy changes them.
- **What about a frame that no ticket accounts for,** because none covers it or its render is newer than all that do? It keeps the shot from being ready, but isn't on the redo list: it isn't outdated, and redoing it could destroy newer work.
- **Are the frames between two tickets' ranges holes?** No. The shot is the frames that its tickets name, and the ready notice lists them.
- **Does a suspect frame keep a shot from being ready?** Yes. A shot is never ready while there's something to redo.
- **Is a frame whose writer has hung on the redo list?** No, it's still being written. It's reported as stalled, and is judged once its writer closes it or dies.

## Rules that must always hold
1. I'm told that a shot is ready only when every frame is finished and comes from the newest ticket that covers it, and I am told once that's so and nothing is suspect.
2. When someone starts to overwrite a frame of a ready shot, the notice is withdrawn.
3. The redo list has every missing, outdated and suspect frame, and no other.
4. I'm never told to redo a frame that's still being written.
5. A list of ranges is as short as it can be, and says exactly the frames that it stands for.
6. The watcher never changes my frames or tickets.
