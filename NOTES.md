# Notes

## Rules that must always hold
Rules 1 to 4 hold in a replay as well as in the worker.

1. No driver or rider has two live offers, or gets an offer during a trip. So in a replay, no car is
   offered while a rider is aboard.
2. A declined pairing is never offered again. However often a driver leaves and comes back, one
   request is offered their car at most twice.
3. Each round makes as many matches as its known pickup times allow, at the lowest weighted cost
   for that many. Once a lapse has spoiled its plan, that's among the drivers who aren't about to
   lapse, as README.md says.
4. A pickup is confirmed only when its driver accepts an offer that is still live, and only once.
5. Nobody who is left unmatched is forgotten, and being passed over only helps them next time.
6. The routing service is never called faster than its limit, and its trouble never holds up an
   answer to an offer. However long it's down, an accept that's sent in time is confirmed, even if
   nobody reads standard error.
7. No rider waits for good while a car in reach, which has a route and may be offered to them,
   stands idle. The order of cars outranks this rule, which gives it three limits:
   - Every round brings `--candidates` cars that are new to the request, rank ahead and have no route.
   - The service fails every call that has a certain car in it. A failed call says nothing about any
     car, so the next call has that car too.
   - With `--rider-weight 0`, newcomers win the rider's nearest cars in every round, and those come
     free again in time for the next.
8. Riders whom the service can't route never keep it from being asked about the others. This has a
   limit. A crowd that shares one car with a route, beside many cars with none, gets a time from each
   call and so keeps its place. It can use all of each round's calls, so that a rider elsewhere waits
   for minutes.
9. With `--silence`, a driver who keeps reporting in time never lapses, and no offer is made to one
   whose latest `position` is the silence time old, or older.
10. A `dropoff` that names an offer never ends any other trip.
11. Each history of a replay counts every request exactly once: served, canceled or unserved. Its
    line depends only on the log and its own settings, never on the other windows or the machine's
    speed.

## Other rules

### Rounds and weights
- Rounds begin a window apart, or as soon as the last one closes if it overran. There's no round
  while nobody is waiting. A rider who arrives during a round waits for the next.
- An event that's read while a round is being solved takes effect just after it, so a rider who
  cancels then may get an offer that's withdrawn at once. But the round is solved again if a planned
  match has been declined by then, or a planned driver has lapsed. That driver is out of the round
  even if they come back, so that it's sure to close. One who was left out only for being about to
  lapse is back in the round's next plan, if it needs another and they've reported by then.
- A rider is carried forward by each round that leaves them out, and by each offer or pickup that a
  driver lets fall. Riders wait until they cancel.
- A driver is carried forward only by a round that knew a time for them, so a quiet hour earns no
  weight. A dropoff, a decline, an ignored offer or signing off resets it.
- If two cars are equally quick, first come takes the one that's nearer in a straight line.

### Routing calls
- Each rider ranks the cars in reach, nearest first. Of cars that are equally near, to the
  millimeter, the one whose latest sign-on is earlier comes first. A round asks about a rider's first
  `--candidates`, and they reserve the first that no earlier rider has, which is asked about too.
- A car that gets null ranks behind every other car in reach, for that request alone. Among such
  cars, the one whose latest null is oldest comes first, and then the nearer. Only an answer with a
  time puts it back in its usual place: a new position, a sign-off, a lapse or a failed call doesn't.
  Each such car takes about 100 bytes until the request ends.
- Riders who could reserve a car are asked about first, and then the longest waiting. This has a
  limit: when calls are short, a later rider can get the call of one who has waited longer. With
  `--routing-rate 10 --routing-calls 50 --routing-time 10s`, a round's 100 calls went to the first 91
  of 200 riders, and to nine from much farther back.
- Each request is forgiven its first call that gives nothing usable. Each later one sends the rider
  to the back of the queue for calls, and they keep their weight. A call that's `not_asked` counts
  as neither.
- A pickup time is from where the car was when the round began, and is used in that round only.
- A call is never retried within a round, even if its connection drops. It counts against the limit
  when it begins, for 1.1 seconds, to allow for delay on the way.
- A 429 pauses routing for its Retry-After, up to a day, or else for a second. It counts as
  `not_asked`.
- If standard error is full, the line about failed calls waits for room, and is lost if the run
  ends first.

### Offers, trips and lapses
- A pairing is barred in three ways, and stays barred after a sign-off or a lapse:
  - A decline bars it for the whole run, even for the rider's later requests. So does the decline of
    an offer that has expired or been withdrawn, which also ends any newer live offer of that
    pairing. Declines and unanswered offers therefore take memory until the run ends.
  - An ignored offer bars it until that request ends.
  - So does the second time that the driver's sign-off or lapse, in any mix, ends that request's offer
    or pickup. After the first, the two may be paired again. Each request counts each driver
    separately.
- A position doesn't end a trip. Until the dropoff, a cancel or a sign-off cancels a confirmed
  pickup, and after a sign-off the rider waits again. Only a replay knows of boarding, and README.md
  says what that changes.
- Lapses and expiries come in the order that they fall due. At the same moment, an expiry comes
  first, and drivers lapse in the order of their latest positions.
- A rider whose driver goes silent after accepting stays with that driver until they cancel.
- A reply or a position is timed when it's read. An accept exactly at the deadline, or at its
  driver's lapse, is too late. Reading stops while a million events (about 150 MB) wait to be
  handled, as they may if nobody reads the output. A reply behind those is timed late, and may be
  refused, and a position may come after its driver's lapse.

### Replays
- A replay's clock counts whole milliseconds, so a fraction of one in an option is dropped.
- The worker's `--window` and `--routing-…` options are refused, since they'd have no effect.
- An `accept`, `decline` or `dropoff` in the log is malformed. An unknown field is skipped.
- A drive's meters are along the ground, as the radius is.
- A driver replies even if the offer has ended or they've signed off or lapsed, so a late decline
  still bars the pairing. An accept in the very millisecond of their lapse is in time.
- If the reply time isn't below the offer time, every accept is late and nobody is served.
- A history that outgrows its numbers ends the replay with exit 1 and no output. That takes 36,000
  years from the log's first line, or a wait in milliseconds or a weight that's over 2^59 divided by
  the number of requests and offers.
