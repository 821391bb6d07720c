# Carousel station barrier

A TCP line server that simulates a screen-printing carousel. It turns only when every station that is on and has a shirt in front of it has reported clear for the current rotation.

The carousel has six platens. One stands at the dock, where the operator loads and unloads, and the others at stations 1 to 5. A turn moves each platen one step: dock → 1 → 2 → 3 → 4 → 5 → dock.

    stet build
    tmp/main --port 7000

Nobody signs in, so it listens on 127.0.0.1 only. Nothing is saved: it starts in rotation 1, empty, with every station on.

## Try it
Connect from two terminals, with `nc 127.0.0.1 7000` or the like. You type the lines marked `>`.

    operator                                                   station 1
    > OPERATOR
    OK
    ROTATION 1 dock=- turn=held waiting=-
    > LOAD red
    OK
    ROTATION 1 dock=red turn=held waiting=-
    > TURN 1
    OK
    ROTATION 2 dock=- turn=held waiting=1(disconnected)
                                                               > STATION 1
                                                               OK
    ROTATION 2 dock=- turn=held waiting=1                      ROTATION 2 work red
    > TURN 2
    OK
    ROTATION 2 dock=- turn=requested waiting=1
                                                               > CLEAR 1
                                                               ERR stale
                                                               > CLEAR 2
                                                               OK
    ROTATION 3 dock=- turn=held waiting=2(disconnected)        ROTATION 3 skip -

## The protocol
The first line is `OPERATOR`, or `STATION n`. Each line gets `OK` or `ERR reason`, in order. Commands are in capitals, and a line has at most 256 bytes and ends in LF or CR LF.

| Who | Command | What it does |
|-|-|-|
| operator | `LOAD shirt` | Puts a shirt on the platen at the dock. Its label is 1 to 32 ASCII letters, digits, `_` and `-`, and doesn't begin with `-` |
| operator | `UNLOAD shirt` | Takes that shirt off the platen at the dock |
| operator | `TURN rotation` | Asks for one turn, which happens as soon as no station has work |
| operator | `HOLD` | Withdraws that request, unless the turn has already happened |
| operator | `ON n`, `OFF n` | Switches a station on or off |
| station | `CLEAR rotation` | Reports that it has finished and is out of the way |
| either | `STATUS` | Sends a `CAROUSEL` line like the operator's notice, five lines like `STATION 2 work red disconnected`, and then `OK` |

| Reason | Meaning |
|-|-|
| `stale`, `early` | That rotation is over, or hasn't begun. The line is discarded |
| `turn_requested` | The dock can't be used while a turn is pending. Send `HOLD` first |
| `occupied`, `not_at_dock` | The dock already has a shirt, or doesn't have that one |
| `taken` | That station is already connected, or 100 operators are |
| `not_allowed` | The command belongs to the other role |
| `syntax` | The line isn't a command |

A client is also sent a notice when it joins, and whenever that notice changes. `-` stands for no shirt, or for nobody.
- **An operator** gets `ROTATION number dock=shirt turn=held|requested waiting=stations`.
- **A station** gets `ROTATION number duty shirt`. Its duty is `work` (the carousel is waiting for it), `clear` (it has reported), `skip` (the platen is empty) or `off`.

A station should start work only on a `work` notice, and only once in a rotation. It can get the same notice again, after reconnecting or being switched back on. If it has already done that work, it just sends `CLEAR` again.

The server closes a connection whose first line it refuses. Otherwise it says why it's closing, with `BYE shutdown`, `BYE full`, `BYE idle` or `BYE too_long`.

## What's proved
These hold for every sequence of commands, once they've been parsed. The claims are in src/shop.stet and src/carousel.stet.
- A turn never takes a shirt from a station that is on and hasn't reported clear for this rotation.
- A report is recorded exactly when that station sends it for the current rotation. After a turn, every station that is on and has a shirt has to report again.
- Each turn uses up the operator's request for that rotation. A turn that has been requested happens as soon as no station has work.
- Connecting, disconnecting and refused commands do nothing to the carousel, and only an operator's `ON` or `OFF` switches a station.
- A turn adds one to the rotation's number, and moves every shirt one step. Otherwise shirts only come and go at the dock, by an operator's `LOAD` or `UNLOAD`.
- A station's duty is `work` exactly when the carousel would wait for it.

## What's only tested
- Parsing, and the text of replies, notices and `STATUS`, including who the operator is told is holding things up. These are compared with a plain model on generated commands.
- That each connection acts in its own role and gets its notices, through races, disconnects, slow readers and shutdown, on a simulated network.
- A shift of 5,000 shirts on real sockets, with five stations and 100 operators.
