# Notes

## Open questions about the spec
None.

## Rules that must always hold
1. The carousel never turns while a station that is on has a shirt in front of it and hasn't reported for this rotation, whether its duty is `work` or `pass`. A report is a `CLEAR` or a `SPOIL`.
2. A report counts only for the station that sent it, and only for the rotation that it names while that rotation is the current one. A late, repeated or early report never counts toward another turn.
3. A turn that was asked for is never held up by a station that is off, faces an empty platen or has reported.
4. A disconnect never lets the carousel turn, and the operator can always see who is holding it up.
5. No shirt is lost, doubled or put out of order. A turn moves each one a single step, and adds one to the rotation's number.
6. A station is told the current rotation and what is in front of it, and is told `work` or `pass` exactly when the carousel would wait for it. It's never told to work on a shirt that is spoiled, finished or due elsewhere first.
7. A shirt comes or goes only at the dock, by an accepted `LOAD`, `UNLOAD` or `PULL` that names it, and never while a turn is pending.
8. A station has at most one connection, and is shown as connected exactly while it has one. However that connection ends, its number is freed, and nobody else's place is.
9. Switching a station off never turns the carousel, whether by `OFF` or by `QUIT`.
10. A refused command changes nothing, and an accepted one is applied once.
11. With `--data`, a report from an earlier run never counts, however that run ended. No client is told a rotation, and no command is run in one, until the record on disk is above it.
12. A shirt is shown as done only if it isn't spoiled, and each step of its route was reported with `CLEAR`, in order, by that step's station, while its duty was `work` on that very shirt. One visit does one step at most.
13. An accepted `SPOIL` spoils the shirt in front of its station, and no other. Nothing undoes that.
14. `UNLOAD` never takes a shirt that is spoiled or has steps left. `PULL` takes it whatever its state.
15. `QUIT` switches off no station but the one that sent it, and changes no shirt. It isn't a report, and leaves an earlier one standing.
16. A station that has quit is listed in `quit=`, and stays off, until an operator's `ON` or `OFF` for it is accepted. No other station is listed.
17. A station's number is free by the time that it reads `BYE quit`, and no line after its accepted `QUIT` is run.
18. Nothing that a station sends, but its report, ends the carousel's wait for it.
19. A server whose folder has been replaced writes nothing into the new one, and tells nobody a rotation that it hadn't already reserved.
20. However many operators have joined, there is room for all five stations.
21. No number of newcomers stops a running server.
22. A client that closes only its sending side, and keeps reading, gets every whole line run and answered, up to an accepted `QUIT`.

## Other rules
- The operator asks for each turn. The carousel never turns unasked.
- A report stands for the rest of its rotation, even after its station disconnects.
- There is no command to throw out a station that has hung, since its replacement could report clear while it's still in the way. It keeps its number until its connection ends.
- While a turn is pending, `OFF` is refused for a station whose duty is `work` or `pass`, whether or not it's connected, and even if the turn is waiting for others too.
- A shirt that isn't unloaded goes round again, and if it has no route and isn't spoiled, each station works on it again. Two shirts may have the same label. Each has its own progress, but a late or repeated `UNLOAD` or `PULL` can't tell them apart.
- A repeated `CLEAR`, `SPOIL` or `TURN` for the current rotation gets `OK`, and changes nothing.
- A station that is off or faces an empty platen may still report. If it's switched on later in that rotation, its report stands, so it can't do a step until the shirt comes round again.
- `CLEAR` doesn't say whether work was done, and a station can't spoil a shirt that has moved on. The owner has settled both, and README.md has to keep its warnings about them.
- A station that is switched on with a shirt in front of it is needed at once, even if a turn is already pending.
- Operators share one request to turn. Any of them can withdraw it, and it stands if the one who made it disconnects.
- A notice describes the present. A client that falls behind may miss some, but always gets the latest.
- A client that has joined may stay silent for ever. It's dropped if it stops for 60 s in the middle of a line, or reads nothing for 60 s once its connection has backed up. One that hasn't joined is dropped after 60 s of silence.
- When the server has no room for another connection, it closes one that hasn't joined within 5 s (or sooner, in a flood), or else turns the newcomer away. Either gets `BYE full`.
- If several reasons for a refusal apply, `syntax` comes first, then `not_allowed`, then `turn_requested`. For `UNLOAD`, `not_at_dock` is next, then `spoiled`, then `unfinished`.
- A line that a disconnect cuts short is discarded.
- A station's number is freed when the server notices the disconnect, so one that reconnects at once, without having quit, may get `ERR taken`, and has to try again.
- With `--data`, the server reserves numbers 100 at a time, and a restart skips what's left of them. A start that fails before it listens uses none.
- Commands wait while the record is being saved, which is at the start and about every 100 turns. If the disk hangs, so do they. Joining only waits for the first save.
- The record is the file `next-rotation`. A folder without it counts as new and starts at 1, so before you delete it or restore an old copy, restart every station.
- A folder counts as moved even if a link to it is left at its old name, or if it moved along with the server's working folder. One that is back in place by the next save doesn't.
