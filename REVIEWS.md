# Reviews

## 2027-01-06, at d18ddfa
Two bugs, both with `--data`, and both in unusual conditions. None was found in the carousel's rules, routes or `QUIT`.

### Bugs
**1. If the folder is replaced while a server runs, a second server gets it too, and a report from an earlier run then counts.**
1. Start server A with `--data data`, on a new folder. An operator joins in rotation 1.
2. Run `mv data data.old; cp -r data.old data`. The copy is up to date, so NOTES.md's warning about old copies doesn't apply.
3. Start server B on another port with `--data data`. It listens, in rotation 101.
4. On B, turn to 200, and send `LOAD red 1` and `TURN 200`. Station 1 is told `ROTATION 201 work red`, and sends `CLEAR 201`. The record now says 300.
5. On A, send `TURN 1` to `TURN 100`. The record goes back to 200. Kill both servers.
6. Start a server on `data`. Send `LOAD blue 1`, `TURN 200` and `TURN 201`. Station 1 joins and repeats its `CLEAR 201`, as README.md advises.

Right answer: B is refused in step 3, or A stops with 1 in step 5. Either way the last run starts above all that was told, and the repeat gets `ERR stale` (README.md on `--data`, and rule 11 in NOTES.md).

What it did: the last run started at 200. The repeat got `OK`, the carousel turned, and `blue` was shown as `todo=done` without being printed. Neither A nor B logged anything.

**2. With a low limit on open files, a burst of connections stops the server, and its shirts and their progress are lost.**
1. Start the server with `--data` on a new folder, with its soft and hard limits on open files both at 128.
2. An operator joins, and sends `TURN 1` to `TURN 98`.
3. Open 256 more connections at once, send `OPERATOR` on each, and leave them open.
4. After 0.2 s, the first operator goes on with `TURN 99` and `TURN 100`.

Right answer: the newcomers that don't fit get `BYE full`, and the carousel goes on. README.md says that a full server keeps its clients, and nothing is wrong with the disk.

What it did: it exited with 1, and the operator's connection was reset. It logs `stopping, since the record can't be saved: … too many files are open`. Connections that send nothing did the same, if they arrived during the turns. This was seen at limits of 64, 100, 128 and 192, and not at 256, 512 or 1,024, even with 7,500 connections at 256 and 1,024.

### For the owner to decide
README.md or NOTES.md gives each of these, so they aren't counted as bugs. Each was tried.
1. **A `QUIT` can let a pending turn take a shirt from under a working station** (question 2 in NOTES.md). With `turn=requested waiting=1,2`, `OFF 1` is refused, but station 1's `QUIT` gets `OK`. Station 2's `CLEAR` then turns the carousel, with no report from station 1 and no new `TURN`. That's the harm for which `OFF` is refused there.
2. **`QUIT` is refused where the ticket accepts it** (question 1). Send `LOAD a`, `TURN 1` and `TURN 2`. Station 1's `QUIT` gets `ERR turn_requested`. If it shuts down anyway, the operator sees `waiting=1(disconnected)` and no `quit=`, which is what the ticket set out to end. Lines after that `QUIT` are run too: `QUIT` and `SPOIL 2` in one write spoiled the shirt and turned the carousel.
3. **Nobody signs in.** Any program on the machine can take a disconnected station's number and report or quit for it, or take all 100 operators' places and stay silent, so that the real operator gets `ERR taken`.

### What else was tried, on the built server
- 90,000 random commands, with 3,676 turns, against a model written for this review. Every reply, `STATUS`, operator's notice and station's first notice agreed.
- `QUIT` with up to 3 MB of lines after it, after 2,000 unread replies, and with a close, half-close or reset straight after it.
- Odd spacing and bytes, leading zeros, numbers past 2^63, the longest label, route and line, cut lines, HTTP and TLS.
- 200,000 pipelined turns with 100 operators, in 4 s, during which a station waited at most 13 ms. A slow reader got the latest notice. Stalled clients were dropped after 60 s, and quiet ones kept.
- 60 kills and shutdowns while eight operators raced to turn. No rotation came again.
- A record that was cut short, added to, doubled, deleted in use or reached through a link, and a second server on a link to the folder.
