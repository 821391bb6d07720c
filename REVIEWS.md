# Reviews

## 2027-01-06, at d18ddfa
Two bugs, both with `--data`, and both in unusual conditions. None was found in the carousel's rules, routes or `QUIT`.

### Bugs
**1. If the folder is replaced while a server runs, a second server gets it too, and a report from an earlier run then counts.**
1. Start server A with `--data data`, on a new folder. An operator joins in rotation 1.
2. Run `mv data data.old; cp -r data.old data`. The copy is up to date, so NOTES.md's warning about old copies doesn't apply.
3. Start server B on another port with `--data data`. It listens, in rotation 101.
4. On B, turn to 200, and send `LOAD red 1` and `TURN 200`. Station 1 is told `ROTATION 201 work red`, and sends `CLEAR 201`. The record now says 300.
5. On A, send `TURN 1` to `TURN 100`. The record goes back to 200. Kill both servers.
6. Start a server on `data`. Send `LOAD blue 1`, `TURN 200` and `TURN 201`. Station 1 joins and repeats its `CLEAR 201`, as README.md advises.

Right answer: B is refused in step 3, or A stops with 1 in step 5. Either way the last run starts above all that was told, and the repeat gets `ERR stale` (README.md on `--data`, and rule 11 in NOTES.md).

What it did: the last run started at 200. The repeat got `OK`, the carousel turned, and `blue` was shown as `todo=done` without being printed. Neither A nor B logged anything.

**2. With a low limit on open files, a burst of connections stops the server, and its shirts and their progress are lost.**
1. Start the server with `--data` on a new folder, with its soft and hard limits on open files both at 128.
2. An operator joins, and sends `TURN 1` to `TURN 98`.
3. Open 256 more connections at once, send `OPERATOR` on each, and leave them open.
4. After 0.2 s, the first operator goes on with `TURN 99` and `TURN 100`.

Right answer: the newcomers that don't fit get `BYE full`, and the carousel goes on. README.md says that a full server keeps its clients, and nothing is wrong with the disk.

What it did: it exited with 1, and the operator's connection was reset. It logs `stopping, since the record can't be saved: … too many files are open`. Connections that send nothing did the same, if they arrived during the turns. This was seen at limits of 64, 100, 128 and 192, and not at 256, 512 or 1,024, even with 7,500 connections at 256 and 1,024.

### For the owner to decide
README.md or NOTES.md gives each of these, so they aren't counted as bugs. Each was tried.
1. **A `QUIT` can let a pending turn take a shirt from under a working station** (question 2 in NOTES.md). With `turn=requested waiting=1,2`, `OFF 1` is refused, but station 1's `QUIT` gets `OK`. Station 2's `CLEAR` then turns the carousel, with no report from station 1 and no new `TURN`. That's the harm for which `OFF` is refused there.
2. **`QUIT` is refused where the ticket accepts it** (question 1). Send `LOAD a`, `TURN 1` and `TURN 2`. Station 1's `QUIT` gets `ERR turn_requested`. If it shuts down anyway, the operator sees `waiting=1(disconnected)` and no `quit=`, which is what the ticket set out to end. Lines after that `QUIT` are run too: `QUIT` and `SPOIL 2` in one write spoiled the shirt and turned the carousel.
3. **Nobody signs in.** Any program on the machine can take a disconnected station's number and report or quit for it, or take all 100 operators' places and stay silent, so that the real operator gets `ERR taken`.

### What else was tried, on the built server
- 90,000 random commands, with 3,676 turns, against a model written for this review. Every reply, `STATUS`, operator's notice and station's first notice agreed.
- `QUIT` with up to 3 MB of lines after it, after 2,000 unread replies, and with a close, half-close or reset straight after it.
- Odd spacing and bytes, leading zeros, numbers past 2^63, the longest label, route and line, cut lines, HTTP and TLS.
- 200,000 pipelined turns with 100 operators, in 4 s, during which a station waited at most 13 ms. A slow reader got the latest notice. Stalled clients were dropped after 60 s, and quiet ones kept.
- 60 kills and shutdowns while eight operators raced to turn. No rotation came again.
- A record that was cut short, added to, doubled, deleted in use or reached through a link, and a second server on a link to the folder.

## 2027-01-06, second review, at 22c6ff6
No new bug was found. The code hasn't changed since the review above, so its two bugs and three cases still stand. They weren't tried again.

### For the owner to decide
README.md or NOTES.md names each of these gaps, so they aren't counted as bugs. Each was seen on the built server.
1. **A client that closes without reading its replies can lose whole lines, even a `SPOIL`.** Send `LOAD a 1` and `TURN 1`. Station 1 sends `CLEAR 2`, then `SPOIL 2` in another write, and closes at once. With 50 to 100 µs between the writes, the misprint was shown as `todo=done` in 4 of 660 tries, and nothing was logged. A `QUIT` was lost the same way. An operator that sent 5,000 `HOLD` lines and `OFF 1` in one write, and closed, lost the `OFF` in all 20 tries (with 1,000 lines, in none). No `OK` was read for a lost line, and README.md says that reading every line isn't proved. But it tells a client to wait for the reply only after `QUIT`.
2. **Without `--data`, or once `next-rotation` is deleted, a repeated report passes an unprinted shirt.** Restart the server, and send `LOAD blue 1`, `TURN 1` and `TURN 2`. Station 1 repeats its `CLEAR 2` from the last run. The carousel turns, and `blue` is shown as `todo=done`. The server prints no warning in either case, and running without `--data` is the default.
3. **A shirt with no route can miss a station that has quit, and still unload as a good one.** Station 1 quits. Send `LOAD a`, and go on to rotation 7. `UNLOAD a` gets `OK`. `quit=1` is shown, but nothing marks the shirt.
4. **A repeated `PULL` can throw out a good shirt with the same label.** With a spoiled `a` at the dock and an unspoiled `a` behind it, send `PULL a`, turn once, and repeat the `PULL a`. Both get `OK`, and both shirts are gone.
5. **With a low limit on open files, operators can keep every station out.** At a limit of 128, 80 operators filled the server, and all five stations got `BYE full`. At 64 it took 40. At 256, all 100 operators and five stations fitted.

The owner has settled that `CLEAR` doesn't say whether work was done, and both of README.md's warnings about that proved true. One more way leads to the double print: a station that's told `work`, quits, joins again and sends `CLEAR` is told to work on that shirt again a lap later.

### What else was tried, on the built server
- Long shifts: 580,000 shirts loaded by one operator and pulled by another, 100,000 turns with 20-step routes, misprints and `--data`, and 200,000 connections that joined and then quit or were reset. No client was dropped, the server stayed near 4 MB, and no files were left open.
- Time, on the real clock: a line sent in pieces over 70 s, after 70 s of silence; 140 s of writes that each ended in the middle of a line; and the server paused for 70 s in the middle of a line. Every line was answered.
- Slow readers with 60,000 `STATUS` replies backed up. Those that read 3 KB/s or more were kept. Those at 1 KB/s and 200 B/s were dropped, after 94 s and 61 s, though NOTES.md says "reads nothing". That's the server library's write timeout.
- A save that took 70 s, with reports, a join and half a line waiting on it. All were answered afterwards. In 16 shutdowns on a slow disk, with a new server trying for the folder meanwhile, no two had it at once, and no rotation came again.
- 100 operators flooding `STATUS`, `OFF` and `ON` while a station reported, and memory limits of 16 and 64 MB.
- First lines sent a byte at a time, labels that are the protocol's own words or HTTP's, and mistyped routes such as `1, 2`.
- Folders with odd names, `..`, trailing slashes and links, a leftover temporary file, and a record that's a folder or a link to a device. Each worked, or was refused with 1. A record that's a named pipe hangs the start without a message, but someone would have to put it there on purpose.
