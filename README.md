# Carousel station barrier

A TCP line server that simulates a screen-printing carousel. It turns only when every station that is on and has a shirt in front of it has reported for the current rotation. A shirt can have a route, and the operator is shown whether it's finished.

The carousel has six platens. One stands at the dock, where the operator loads and unloads, and the others at stations 1 to 5. A turn moves each platen one step: dock → 1 → 2 → 3 → 4 → 5 → dock.

    stet build
    tmp/main --port 7000 --data data

Nobody signs in, so it listens on 127.0.0.1 only. Each run starts empty, with every station on, no reports and no turn pending.

The server needs a limit of at least 256 open files (`ulimit -Hn`). Under a lower one, it says so on standard error and exits with 1 without listening. That's room for 100 operators and all five stations, and newcomers that don't fit are turned away. Files that the server inherits use up that room, so raise the limit by as many. If a crowd does take the last free file, a save waits until connections close, and commands wait with it.

With `--data DIR`, rotation numbers go on across restarts, so a report from an earlier run is stale. The server makes the folder if it's missing. The first run starts at 1. Each later one starts above every rotation that a client was told before, however that run ended, and at most 1,000 above the rotation that the last run reached. Without the option, nothing is saved and every run starts at 1.

If the folder can't be read or written, its record is damaged or another server has it, the server says so on standard error and exits with 1 without listening. If it can't save its record later, it stops with 1.

If the folder is moved or replaced while the server runs, the server writes nothing into the new one. It notices at its next save, within 100 turns, and says so on standard error and stops with 1, before it tells anyone a rotation that it hadn't already reserved. Moving a folder above it counts too. One limit remains: a server believes the record that it starts on, which is the file `next-rotation`. If that's missing, the run starts at 1. Then, or if it was copied before the last save, numbers can come again, and an old report can count. So stop the server before you copy its folder, and restart every station before you delete the record or use an older copy.

## Try it
Connect from two terminals, with `nc 127.0.0.1 7000` or the like. You type the lines marked `>`.

    operator                                                   station 1
    > OPERATOR
    OK
    ROTATION 1 dock=- turn=held waiting=-
    > LOAD red
    OK
    ROTATION 1 dock=red turn=held waiting=-
    > TURN 1
    OK
    ROTATION 2 dock=- turn=held waiting=1(disconnected)
                                                               > STATION 1
                                                               OK
    ROTATION 2 dock=- turn=held waiting=1                      ROTATION 2 work red
    > TURN 2
    OK
    ROTATION 2 dock=- turn=requested waiting=1
                                                               > CLEAR 1
                                                               ERR stale
                                                               > CLEAR 2
                                                               OK
    ROTATION 3 dock=- turn=held waiting=2(disconnected)        ROTATION 3 skip -

## The protocol
The first line is `OPERATOR`, or `STATION n`. Each line gets `OK` or `ERR reason`, in order. Commands are in capitals, and a line has at most 256 bytes and ends in LF or CR LF.

| Who | Command | What it does |
|-|-|-|
| operator | `LOAD shirt` | Puts a shirt on the platen at the dock. Its label is 1 to 32 ASCII letters, digits, `_` and `-`, and doesn't begin with `-` |
| operator | `LOAD shirt route` | The same, for a shirt with a route, as in `LOAD red 1,2,1` |
| operator | `UNLOAD shirt` | Takes that shirt off the platen at the dock, if it's a good one |
| operator | `PULL shirt` | Takes that shirt off the platen at the dock, whatever its state |
| operator | `TURN rotation` | Asks for one turn, which happens as soon as no station's duty is `work` or `pass` |
| operator | `HOLD` | Withdraws that request, unless the turn has already happened |
| operator | `ON n`, `OFF n` | Switches a station on or off. That never turns the carousel |
| station | `CLEAR rotation` | Reports that it has finished and is out of the way |
| station | `SPOIL rotation` | Reports just as `CLEAR` does, but for a misprint. It spoils the shirt in front of it, if there is one |
| station | `QUIT` | Switches itself off and signs off, unless its duty is `work` or `pass`. It gets `OK` and `BYE quit`, and its connection is closed |
| either | `STATUS` | Sends a `CAROUSEL` line like the operator's notice, five lines like `STATION 2 work red disconnected`, and then `OK` |

| Reason | Meaning |
|-|-|
| `stale`, `early` | That rotation is over, or hasn't begun. The line is discarded |
| `turn_requested` | While a turn is pending, the dock can't be used, and a station whose duty is `work` or `pass` can't be switched off by `OFF`. The operator has to send `HOLD` first |
| `unreported` | A station whose duty is `work` or `pass` can't `QUIT`, whether or not a turn is pending |
| `occupied`, `not_at_dock` | The dock already has a shirt, or doesn't have that one |
| `spoiled`, `unfinished` | `UNLOAD` names the shirt at the dock, but it's spoiled, or else has steps left. `PULL` takes it off |
| `taken` | That station is already connected, or 100 operators are |
| `not_allowed` | The command belongs to the other role |
| `syntax` | The line isn't a command |

A client is also sent a notice when it joins, and whenever that notice changes. `-` stands for no shirt, or for nobody.
- **An operator** gets `ROTATION number dock=shirt turn=held|requested waiting=stations`.
- **A station** gets `ROTATION number duty shirt`. Its duty is `work` (work on this shirt, and report), `pass` (leave it alone, and report), `clear` (it has reported), `skip` (the platen is empty) or `off`. The carousel waits for `work` and `pass` alike.

If any stations have quit, the operator's notice and the `CAROUSEL` line list them after `waiting=`, lowest first, as in `quit=2,4`.

If the shirt at the dock has a route or is spoiled, the operator's notice and the `CAROUSEL` line end with one more field. It's `todo=spoiled`, or else `todo=done`, or the steps left, as in `todo=2,1`. Each `STATION` line ends the same way for its own shirt. A station's notices have no such field.

To get past a station that has died, the operator sends `HOLD` and `OFF n`, looks to see that it's out of the way, and asks for the turn again.

A station should start work only on a `work` notice, and only once in a rotation. It can get the same notice again, after reconnecting or being switched back on. If it has already done that work, it just sends `CLEAR` again. Repeating a `CLEAR` is safe across a restart only with `--data`. Without it the numbers come again, and the repeat could let a new shirt pass unprinted.

The server closes a connection whose first line it refuses. It gives no reason to a client that has stopped reading, speaks HTTP or TLS, or runs out of memory, or when it stops because it can't save its record. Otherwise it says why it's closing, with `BYE quit`, `BYE shutdown`, `BYE full`, `BYE idle` or `BYE too_long`.

## Lost lines
**A line is only sure to have been run once its reply has been read.** That goes for every command. A client that closes without reading, or whose connection breaks, can lose whole lines with no warning, and a lost `SPOIL` would pass a misprint as good. So read every reply before you close. A client that closes only its sending side, and keeps reading, gets every whole line run and answered, up to an accepted `QUIT`, unless the server stops or drops it as described above.

If a reply didn't come, the line may or may not have been run. Join again, and then:

| For | Do this |
|-|-|
| `CLEAR`, `SPOIL` | Send it again, with the same rotation. Across a restart, that's only safe with `--data`. If a `SPOIL` gets `ERR stale`, the shirt has moved on and may not be marked, so have the operator check it and `PULL` it |
| `QUIT`, `STATUS` | Send it again |
| `TURN` | Send it again with the same rotation, if the turn is still wanted. `ERR stale` means that the rotation is over |
| `HOLD`, `ON`, `OFF` | Look at `STATUS`, and send it again if it's still needed |
| `LOAD`, `UNLOAD`, `PULL` | Look at the rotation and the dock in `STATUS` first. If the carousel has turned, a repeat could load the shirt twice, or take off another with the same label |

## Routes
A route lists the stations that must work on a shirt, in order. It's 1 to 20 single digits from 1 to 5, with one comma between each two, and may repeat a station or name one that is off. Only the station that is the shirt's next step is told `work`. The others are told `pass`, and so are all of them once it's finished. Every station works on a shirt that has no route, on every lap, unless it's spoiled. A shirt that isn't taken off goes round again. Two shirts may have the same label, and each has its own progress, which isn't kept across restarts.

A step is done when a `CLEAR` is accepted from a station whose duty at that moment is `work`, and in no other way. So one visit does one step at most, and a shirt that misses a step has to come round to that station again.
- **A report sent while the station is off still stands, but does no step,** even if the station was told to work earlier in that rotation. It will be told to work on that shirt again on a later lap.
- A station that is told `off` and hasn't done the work shouldn't send `CLEAR`. If it's switched on just before that arrives, the step counts as done.

`SPOIL` spoils a shirt with or without a route, whatever the station's duty, even after a `CLEAR`. Nothing undoes that, and every station then passes the shirt. But if that `CLEAR` has let the carousel turn, the `SPOIL` is stale, so a station should check its print before it reports. The operator can still `PULL` the shirt.

## Signing off
A station that just disconnects is still on, so the next shirt stops there. One that sends `QUIT` is switched off, and shirts go past it. It may already be off. Lines after an accepted `QUIT` are discarded, and the station's number is free by the time that it reads `BYE quit`.

`QUIT` isn't a report, and does no step. A report from earlier in that rotation still stands. The station stays off, even if it joins again, until an operator sends `ON n`. It's listed in `quit=` until an operator's `ON` or `OFF` for it is accepted, or the server restarts.

While a station's duty is `work` or `pass`, its `QUIT` gets `ERR unreported`, whether or not a turn is pending. It stays on and connected, and its later lines are run as usual.
- **A report may bring the next shirt at once,** so even a `QUIT` that comes straight after it can be refused.
- **A station that can't do its work mustn't send `CLEAR` just to leave,** since the shirt would count as printed.

Either way, the operator can switch it off with `OFF n`, after `HOLD` if a turn is pending, and then it can quit.

## What's proved
**The carousel,** for every sequence of commands (src/shop.stet and src/carousel.stet):
- A turn never takes a shirt from a station that is on and hasn't reported for this rotation, with `CLEAR` or `SPOIL`. That doesn't protect a station that the operator has switched off, even if it's still in the way.
- Once a station's duty is `work` or `pass`, the carousel waits for it until it reports, or the operator sends `OFF` for it while no turn is pending. Nothing else that any station sends ends that wait.
- The carousel turns only in answer to a `TURN` or a report, and never to `ON`, `OFF` or `QUIT` itself.
- A report is recorded exactly when that station sends it for the current rotation. After a turn, every station that is on and has a shirt has to report again.
- Each turn uses up the operator's request for that rotation. A turn that has been requested happens as soon as no station's duty is `work` or `pass`.
- Connecting, disconnecting and refused commands do nothing to the carousel, and only an operator's `ON` or `OFF`, or its own `QUIT`, switches a station.
- An accepted `QUIT` switches off the station that sent it, and no other. It doesn't turn the carousel, and changes no shirt, report or request to turn.
- A station is listed as having quit from its accepted `QUIT` until an operator's `ON` or `OFF` for it is accepted, and at no other time. It's off for as long as it's listed.
- A turn adds one to the rotation's number, and moves every shirt one step.
- An accepted `LOAD` puts its shirt on the empty platen at the dock, and an accepted `UNLOAD` or `PULL` takes off the shirt that it names. None of them turns the carousel, and nothing else adds or removes a shirt.
- A command is accepted unless one of the reasons in the table above applies, and then it's refused for that reason. So `UNLOAD` never takes a spoiled or unfinished shirt.

**Each shirt's progress** (src/shop.stet, src/carousel.stet and src/views.stet):
- A shirt starts unspoiled, with all of its route left to do. Its progress moves with its platen, whatever the labels.
- Its next step is done exactly when the station that it's at sends `CLEAR` for this rotation while its duty is `work`. A station that has already reported can't do another.
- It's spoiled exactly when the station that it's at sends `SPOIL` for this rotation, and it stays spoiled. Nothing else changes its progress.
- No station's duty is `work` for a shirt that is spoiled, finished or due elsewhere first.
- A shirt is shown as done exactly when it has a route, has no steps left and isn't spoiled.

**Who is connected** (src/shop.stet and src/talk.stet):
- A new server has nobody connected. Joining is refused as `taken` exactly when that station is already connected, or 100 operators are. A client counts as connected until the server notices that it has gone.
- Joining takes one place in the role that the line names, and leaving frees that place and no other, even if it's done twice. No command changes who is connected.
- A connection runs commands only in the role that it joined, and only while it holds that place. It frees the place once, as it ends. One that was refused frees nobody's.
- Once a connection's `QUIT` is accepted, no more of its lines are run, and its number is freed before it's sent any further reply.

**The lines** (src/protocol.stet, src/views.stet and src/talk.stet):
- A line is taken for a role or a command exactly when its words spell it. The server acts only on the line that it has just read from that connection.
- A connection joins at most once. Each command that is read is run once, or not at all if its connection is cut off while it waits for the record to be saved.
- For any state, the text of each notice and of the `CAROUSEL` and `STATION` lines is as described above. `waiting=` has just the stations that the carousel would wait for, and marks just those of them that are disconnected. `quit=` has just those that are listed as having quit.
- A station's duty is `work` or `pass` exactly when the carousel would wait for it: `work` if the shirt has no route or is due there next, and `pass` if not. It's `off` exactly when it's switched off. Otherwise it's `skip` if the platen is empty, and `clear` if it isn't.
- A label is never `-`, and has no space, `=` or line break, so it can't forge a field or a line. It can still be a word that the protocol uses, such as `work` or `disconnected`.

**Restarts** (src/record.stet, src/shop.stet and src/talk.stet):
- A run starts empty, with every station on, none listed as having quit, no reports and no turn pending.
- Opening the folder gives the rotation in its record, or 1 if it has none. That the server then starts there is only tested.
- With `--data`, a run has a limit that its rotations stay below. The limit only changes to a number that has just been saved in the record, and each save reserves 1 to 1,000 numbers.
- Numbers are only used if the check that the folder is still in place passed after they were saved. That the check notices a moved or replaced folder is only tested.

It isn't proved that a report from an earlier run is stale. That's only tested, and depends on each run starting on the latest record.

The compiler checks that only joining, leaving, running a line and reserving numbers change the shared state, that only `Shop.run` calls the methods that work the carousel, that only opening the folder and reserving numbers use files, and that reserving never writes by a path, but only into a folder that's already open. No index or conversion in the server's own code can fail.

**Where the proofs stop.** They cover what a line does once it has been read, and the text of a notice. They don't show that every line gets read, that a reply or a notice is ever sent, or that the one sent is the right one: `OK` just for an accepted command, and the notice for the present state. They take it on trust that Stet's libraries commit each change to the shared state whole, and one at a time. The carousel's claims are about its methods and `Shop.run`, so a new function in src/shop.stet or src/carousel.stet that writes its fields would need claims of its own. They don't cover a connection that is ended by a panic or by its limit on memory or processor time. A cleanup frees its place then, which is tested for the memory limit.

## What's checked at run time
- With `--data`, every join checks that its rotation is below the run's limit, and every command that the next one is too. A line waits until they are, so this should never fail. Given that check, it's proved that none ends at or above the limit.
- The rotation's number and the count of joins don't overflow.

## What's only tested
- Which labels are allowed, the limits of 20 steps on a route and 256 bytes on a line, and the words `OK`, `ERR` and `BYE` with their reasons.
- That `talk.change`, which every change goes through, makes the edit that it's given just once.
- That replies arrive in order, and that each client gets its latest notice, through generated sessions, races, disconnects, slow readers and shutdown, on a simulated network.
- That a connection is dropped after 60 s if it goes silent before it joins or in the middle of a line, or if it stops reading. When a station is dropped, the operator is told, the carousel still waits, and another connection can take its number.
- That a client that closes only its sending side gets every whole line run and answered, on real sockets, with up to 200,000 lines.
- That an accepted `QUIT` gets `OK` and `BYE quit`, and its connection is then closed. On real sockets, five stations each quit and join again at once, 200 times.
- That a full server says `BYE full` to a newcomer and keeps its quiet clients, but makes room by closing a connection that hasn't joined. These tests give it room for three connections. The real number depends on the machine's limits on open files and memory.
- That the built server refuses a limit under 256 open files. From 256 up, it has room for five stations after 100 operators, and with `--data` it goes on turning through a burst of 900 newcomers, even if they take its last free file.
- That with `--data` each run starts above all that was told before, by at most 1,000, and an earlier report is stale. The simulated runs end in kills, power cuts and shutdowns, and meet slow, full and failing disks. The built server is also killed after 2,500 turns, and has its folder removed.
- That a server whose folder is moved or replaced, even in the middle of a save, writes nothing into the new one and stops with 1.
- That the server exits with 1 if another has its folder, or its record is damaged or can't be read or saved.
- A shift of 5,000 shirts on real sockets, with five stations and 100 operators, and another of 6,000 turns with 20-step routes and misprints.

Commands, refusals and notices are also compared with a plain model, in case a claim is wrong.
