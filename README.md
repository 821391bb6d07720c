# Carousel station barrier

This server simulates a screen-printing carousel, which carries shirts on boards called platens past stations that print or dry. The stations and an operator connect to it over TCP, and speak in lines of text. The carousel turns only when the operator has asked, and every station that is on and has a shirt in front of it has reported that it's out of the way. A shirt can have a route, and the operator is shown whether it's finished.

The carousel has six platens. One stands at the dock, where the operator loads and unloads, and the others at stations 1 to 5. A turn moves each platen one step: dock → 1 → 2 → 3 → 4 → 5 → dock. The time between two turns is a rotation, and each rotation has a number.

## Try it
Build the server and start it.

    stet build
    tmp/main --port 7000

Then connect from two more terminals, with `nc 127.0.0.1 7000` or the like, and type the lines marked `>`. The operator loads a shirt and sends it to station 1, and the next turn waits until that station reports. To try it again, restart the server.

    operator                                                   station 1
    > OPERATOR
    OK
    ROTATION 1 dock=- turn=held waiting=-
    > LOAD red
    OK
    ROTATION 1 dock=red turn=held waiting=-
    > TURN 1
    OK
    ROTATION 2 dock=- turn=held waiting=1(disconnected)
                                                               > STATION 1
                                                               OK
    ROTATION 2 dock=- turn=held waiting=1                      ROTATION 2 work red
    > TURN 2
    OK
    ROTATION 2 dock=- turn=requested waiting=1
                                                               > CLEAR 1
                                                               ERR stale
                                                               > CLEAR 2
                                                               OK
    ROTATION 3 dock=- turn=held waiting=2(disconnected)        ROTATION 3 skip -

## The protocol
The first line is `OPERATOR`, or `STATION n`. Each line gets `OK` or `ERR reason`, in order. Commands are in capitals, and a line has at most 256 bytes and ends in LF or CR LF. Extra spaces and tabs are accepted before, between and after the words. Rotation and station numbers may have leading zeros, though a route's steps may not.

| Who | Command | What it does |
|-|-|-|
| operator | `LOAD shirt` | Puts a shirt on the platen at the dock. Its label is 1 to 32 ASCII letters, digits, `_` and `-`, and doesn't begin with `-` |
| operator | `LOAD shirt route` | The same, for a shirt with a route, as in `LOAD red 1,2,1` |
| operator | `UNLOAD shirt` | Takes that shirt off the platen at the dock, if it's a good one |
| operator | `PULL shirt` | Takes that shirt off the platen at the dock, whatever its state |
| operator | `TURN rotation` | Asks for one turn, which happens as soon as no station's duty is `work` or `pass` |
| operator | `HOLD` | Withdraws that request, unless the turn has already happened |
| operator | `ON n`, `OFF n` | Switches a station on or off. That never turns the carousel |
| station | `CLEAR rotation` | Reports that it has finished and is out of the way |
| station | `SPOIL rotation` | Reports just as `CLEAR` does, but for a misprint. It spoils the shirt in front of it, if there is one |
| station | `QUIT` | Switches itself off and signs off, unless its duty is `work` or `pass`. It gets `OK` and `BYE quit`, and its connection is closed |
| either | `STATUS` | Sends a `CAROUSEL` line like the operator's notice, five lines like `STATION 2 work red disconnected`, and then `OK` |

| Reason | Meaning |
|-|-|
| `stale`, `early` | That rotation is over, or hasn't begun. The line is discarded |
| `turn_requested` | While a turn is pending, the dock can't be used, and a station whose duty is `work` or `pass` can't be switched off by `OFF`. The operator has to send `HOLD` first |
| `unreported` | A station whose duty is `work` or `pass` can't `QUIT`, whether or not a turn is pending |
| `occupied`, `not_at_dock` | The dock already has a shirt, or doesn't have that one |
| `spoiled`, `unfinished` | `UNLOAD` names the shirt at the dock, but it's spoiled, or else has steps left. `PULL` takes it off |
| `taken` | That station is already connected, or 100 operators are |
| `not_allowed` | The command belongs to the other role |
| `syntax` | The line isn't a command |

A client is also sent a notice when it joins, and whenever that notice changes. `-` stands for no shirt, or for nobody.
- **An operator** gets `ROTATION number dock=shirt turn=held|requested waiting=stations`.
- **A station** gets `ROTATION number duty shirt`. Its duty is `work` (work on this shirt, and report), `pass` (leave it alone, and report), `clear` (it has reported), `skip` (the platen is empty) or `off`. The carousel waits for `work` and `pass` alike.

If any stations have quit, the operator's notice and the `CAROUSEL` line list them after `waiting=`, lowest first, as in `quit=2,4`.

If the shirt at the dock has a route or is spoiled, the operator's notice and the `CAROUSEL` line end with one more field. It's `todo=spoiled`, or else `todo=done`, or the steps left, as in `todo=2,1`. Each `STATION` line ends the same way for its own shirt. A station's notices have no such field.

To get past a station that has died, the operator sends `HOLD` and `OFF n`, looks to see that it's out of the way, and asks for the turn again.

**A station should start work only on a `work` notice, and only once in a rotation.** It can get the same notice again, after reconnecting or being switched back on. If it has already done that work, it just sends `CLEAR` again. Repeating a `CLEAR` is safe across a restart only with `--data`. Without it the numbers come again, and the repeat could let a new shirt pass unprinted.

The server closes a connection whose first line it refuses. It gives no reason to a client that has stopped reading or reads very slowly, speaks HTTP or TLS, or runs out of memory, or when it stops because it can't save its record. Otherwise it says why it's closing, with `BYE quit`, `BYE shutdown`, `BYE full`, `BYE idle` or `BYE too_long`.

## Lost lines
**A line is only sure to have been run once its reply has been read.** That goes for every command. A client that closes without reading, or whose connection breaks, can lose whole lines with no warning, and a lost `SPOIL` would pass a misprint as good. So read every reply before you close. A client that closes only its sending side, and keeps reading, gets every whole line run and answered, up to an accepted `QUIT`, unless the server stops or drops it as described above.

If a reply didn't come, the line may or may not have been run. Join again, and then:

| For | Do this |
|-|-|
| `CLEAR`, `SPOIL` | Send it again, with the same rotation. Across a restart, that's only safe with `--data`. If a `SPOIL` gets `ERR stale`, the shirt has moved on and may not be marked, so have the operator check it and `PULL` it |
| `QUIT`, `STATUS` | Send it again |
| `TURN` | Send it again with the same rotation, if the turn is still wanted. `ERR stale` means that the rotation is over |
| `HOLD`, `ON`, `OFF` | Look at `STATUS`, and send it again if it's still needed |
| `LOAD`, `UNLOAD`, `PULL` | Look at the rotation and the dock in `STATUS` first. If the carousel has turned, a repeat could load the shirt twice, or take off another with the same label |

## Routes
A route lists the stations that must work on a shirt, in order. It's 1 to 20 single digits from 1 to 5, with one comma between each two, and may repeat a station or name one that is off. Only the station that is the shirt's next step is told `work`. The others are told `pass`, and so are all of them once it's finished. Every station works on a shirt that has no route, on every lap, unless it's spoiled. A shirt that isn't taken off goes round again. Two shirts may have the same label, and each has its own progress, which isn't kept across restarts.

`CLEAR` doesn't say whether any work was done. A step is done when a `CLEAR` is accepted from a station whose duty at that moment is `work`, and in no other way. So one visit does one step at most, and a shirt that misses a step has to come round to that station again.
- **A report sent while the station is off still stands, but does no step,** even if the station was told to work earlier in that rotation. It will be told to work on that shirt again on a later lap.
- A station that is told `off` and hasn't done the work shouldn't send `CLEAR`. If it's switched on just before that arrives, the step counts as done.

`SPOIL` spoils a shirt with or without a route, whatever the station's duty, even after a `CLEAR`. Nothing undoes that, and every station then passes the shirt. But if that `CLEAR` has let the carousel turn, the `SPOIL` is stale, so a station should check its print before it reports. The operator can still `PULL` the shirt.

## Signing off
A station that just disconnects is still on, so the next shirt stops there. One that sends `QUIT` is switched off, and shirts go past it. It may already be off. Lines after an accepted `QUIT` are discarded, and the station's number is free by the time that it reads `BYE quit`.

`QUIT` isn't a report, and does no step. A report from earlier in that rotation still stands. The station stays off, even if it joins again, until an operator sends `ON n`. It's listed in `quit=` until an operator's `ON` or `OFF` for it is accepted, or the server restarts.

While a station's duty is `work` or `pass`, its `QUIT` gets `ERR unreported`, whether or not a turn is pending. It stays on and connected, and its later lines are run as usual.
- **A report may bring the next shirt at once,** so even a `QUIT` that comes straight after it can be refused.
- **A station that can't do its work mustn't send `CLEAR` just to leave,** since the shirt would count as printed.

Either way, the operator can switch it off with `OFF n`, after `HOLD` if a turn is pending, and then it can quit.

## Running the server
`--port N` is required, and `--data DIR` is optional. Nobody signs in, so the server listens on 127.0.0.1 only. Each run starts empty, with every station on, no reports and no turn pending.

If an option is missing, bad or unknown, the server says why on standard error and exits with 2. If it can't start or go on for another reason, it says why and exits with 1.

**Rotation numbers.** Without `--data`, nothing is saved and every run starts at rotation 1. With it, the numbers go on across restarts, so a report from an earlier run is stale. The server makes the folder if it's missing, and reserves numbers ahead of time in a record there, the file `next-rotation`. The record has the first unreserved rotation, which is where the next run starts. The first run starts at 1. Each later one starts above every rotation that a client was told before, however that run ended, and at most 1,000 above the rotation that the last run reached.
- The server doesn't listen if the folder can't be read or written, its record is damaged or another server has it. It stops if it can't save its record later.
- If the folder, or one above it, is moved or replaced while the server runs, the server writes nothing into the new one. It notices at its next save, within 100 turns, and stops before it tells anyone a rotation that it hadn't already reserved.
- A server believes the record that it starts on, and starts at 1 if there is none. If the record is missing, or was copied before the last save, numbers can come again, and an old report can count. So stop the server before you copy its folder, and restart every station before you delete the record or use an older copy.

**Open files.** The server doesn't listen under a limit of fewer than 256 open files (`ulimit -Hn`). That many are room for 100 operators and all five stations, and newcomers that don't fit are turned away. Files that the server inherits use up that room, so raise the limit by as many. If a crowd does take the last free file, a save waits until connections close, and commands wait with it.

## What's proved
These hold for every sequence of commands. `stet prove --list-claims` gives their exact wording.
- **The barrier.** A turn never takes a shirt from a station that is on and hasn't reported for this rotation. Only its own report, or the operator's `OFF` while no turn is pending, ends the wait for it. That doesn't protect a station that has been switched off, even if it's still in the way.
- **Turns.** A report is recorded exactly when its station sends it for the current rotation. A requested turn happens as soon as nobody is waited for, and uses up the request. Only a `TURN` or a report sets it off. It adds one to the rotation's number, and moves every shirt one step.
- **Commands.** A command is refused exactly for the reasons in the table above, and then changes nothing. Only `LOAD`, `UNLOAD` and `PULL` add or remove a shirt, and only the one that they name. Stations are switched, and listed as having quit, only as described above. `QUIT` changes no shirt, report or request.
- **Progress.** A shirt starts with its whole route to do. Only a `CLEAR` on `work` does a step, and only a `SPOIL` spoils it, for good. Either has to come from the station that it's at, for this rotation. No station's duty is `work` for a shirt that is spoiled, finished or due elsewhere first.
- **Connections.** Joining is refused as `taken` exactly when that station, or 100 operators, are connected, which a client is until the server notices that it has gone. A connection joins at most once, acts only in that role, and frees its own place and no other. Joining and leaving do nothing to the carousel. After an accepted `QUIT`, no more lines are run, and the number is freed before the reply is sent.
- **Lines.** A line is taken for a role or a command exactly when its words spell it. Each command that is read is run once, or not at all if its connection is cut off while it waits for a save. The text of each notice, `CAROUSEL` line and `STATION` line is as described above. A label can't forge a field or a line, though it can be a word such as `work`.
- **Restarts.** A run starts empty. Opening the folder gives the rotation in its record, or 1 if it has none. The run's first unreserved rotation only changes to a number that has just been saved, and only if the check that the folder is in place then passed. Each save reserves 1 to 1,000 numbers.

The compiler also checks which functions may change the shared state, work the carousel or use files, and that no index or conversion in the server's own code can fail.

**Two things are checked at run time.** Every join and command checks that the rotations it could use are reserved, and given that check, it's proved that none ends in an unreserved one. Overflow of the rotation's number or the count of joins is checked too.

**The proofs stop** at what a line does once it has been read, and at the text of a notice. They don't show that every line gets read, or that a reply or a notice is ever sent or is the right one. They trust Stet's libraries to commit each change to the shared state whole, and one at a time. They don't cover a connection that is ended by a panic, or by its limit on memory or processor time. A cleanup frees its place then, which is tested for the memory limit. A new function that writes the fields of the shop or the carousel would need claims of its own.

## What's only tested
- **The protocol.** Tests cover which labels are allowed, the limits of 20 steps and 256 bytes, the words `OK`, `ERR` and `BYE` with their reasons, the exit codes, and that each change to the shared state makes its edit just once. Commands, refusals and notices are also compared with a plain model, in case a claim is wrong.
- **Delivery.** On a simulated network, replies arrive in order and each client gets its latest notice, through races, disconnects, slow readers and shutdown. A connection is closed after `QUIT`, and dropped after 60 s if it stalls.
- **A full server.** It turns newcomers away and keeps those who have joined. Those tests give it room for three connections, and the real number depends on the machine's limits.
- **Restarts.** It's only tested that a run starts at its record's number, above all that was told before, and so that an earlier report is stale. That depends on each run starting on the latest record. The tests use kills, power cuts, and slow, full and failing disks. It's also only tested that the server notices a moved or replaced folder, and refuses a damaged record or a folder in use.
- **Real sockets.** The built server runs shifts of 5,000 shirts and 6,000 turns with 100 operators, has stations quit and join again 200 times, and answers 200,000 lines from a half-closed client. It refuses to start under 256 files. With that many, it has room for every station and outlasts a burst of 900 newcomers.
