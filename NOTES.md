# Notes

## Open questions about the spec
None.

## Rules that must always hold
1. **The barrier.** The carousel never turns while a station that is on has a shirt in front of it and hasn't reported for this rotation, whether its duty is `work` or `pass`. Nothing that the station sends but its report ends that wait, and nor does a disconnect. Switching a station off, by `OFF` or by `QUIT`, never turns the carousel.
2. **Waiting.** A turn that was asked for never waits for a station that is off, faces an empty platen or has reported. The operator can always see who it's waiting for.
3. **Reports.** A `CLEAR` or a `SPOIL` counts only for the station that sent it, and only for the rotation that it names while that rotation is the current one. A late, repeated or early report never counts toward another turn.
4. **Shirts.** No shirt is lost, doubled or put out of order. A turn moves each one a single step, and adds one to the rotation's number. A shirt comes or goes only at the dock, by an accepted `LOAD`, `UNLOAD` or `PULL` that names it, and never while a turn is pending.
5. **Duties.** A station is told the current rotation and what is in front of it, and is told `work` or `pass` exactly when the carousel would wait for it. It's never told to work on a shirt that is spoiled, finished or due elsewhere first.
6. **Progress.** A shirt is shown as done only if it isn't spoiled, and each step of its route was reported with `CLEAR`, in order, by that step's station, while its duty was `work` on that very shirt. One visit does one step at most.
7. **Bad shirts.** An accepted `SPOIL` spoils the shirt in front of its station, and no other, and nothing undoes that. `UNLOAD` never takes a shirt that is spoiled or has steps left, while `PULL` takes it whatever its state.
8. **Quitting.** `QUIT` switches off no station but the one that sent it, and changes no shirt. It isn't a report, and leaves an earlier one standing. That station stays off, and is listed in `quit=`, until an operator's `ON` or `OFF` for it is accepted. No other station is listed.
9. **Places.** A station has at most one connection, and is shown as connected exactly while it has one. However that connection ends, its number is freed, and nobody else's place is. After a `QUIT`, it's free by the time that the station reads `BYE quit`.
10. **Lines.** A refused command changes nothing, and an accepted one is applied once. A client that closes only its sending side, and keeps reading, gets every whole line run and answered. But no line after an accepted `QUIT` is ever run.
11. **Crowds.** However many operators have joined, there is room for all five stations, and no number of newcomers stops a running server.
12. **Restarts.** With `--data`, a report from an earlier run never counts, however that run ended. No client is told a rotation, and no command is run in one, until it's reserved in the record on disk. A server whose folder has been replaced writes nothing into the new one, and gets no more numbers.

## Other rules
- A station that faces an empty platen may still report. Any report stands for the rest of its rotation, even after its station disconnects.
- A repeated `CLEAR`, `SPOIL` or `TURN` for the current rotation gets `OK`, and changes nothing.
- A station that is switched on with a shirt in front of it, and hasn't reported, is waited for at once, even if a turn is already pending.
- Operators share one request to turn. Any of them can withdraw it, and it stands if the one who made it disconnects.
- If several reasons for a refusal apply, `syntax` comes first, then `not_allowed`, then `turn_requested`. For `UNLOAD`, `not_at_dock` is next, then `spoiled`, then `unfinished`.
- A notice describes the present. A client that falls behind may miss some, but always gets the latest.
- A line that a disconnect cuts short is discarded.
- A station keeps its number until it quits or the server notices that its connection has ended, so one that reconnects at once may get `ERR taken`, and has to try again. No command throws out a station that has hung, since its replacement could report clear while it's still in the way.
- A client that hasn't joined is dropped after 60 s of silence. One that has joined may stay silent for ever, but is dropped if it stops for 60 s in the middle of a line.
- A client whose connection has backed up is dropped if the server sees it read nothing for 60 s. The system only reports reading in large steps, so one that reads very slowly is dropped too.
- When the server has no room for another connection, it closes one that hasn't joined within 5 s (or sooner, in a flood), or else turns the newcomer away. Either gets `BYE full`.
- With `--data`, the server reserves numbers 100 at a time, and a restart skips what's left of them. A start that fails before it listens uses none.
- Commands wait while the record is being saved, which is at the start and about every 100 turns. If the disk hangs, so do they. Joining only waits for the first save.
- A folder counts as moved even if a link to it is left at its old name, or if it moved along with the server's working folder. One that is back in place by the next save doesn't.
