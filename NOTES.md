# Notes

## Open questions
- **What is a "weighted cost"?** Multiplying a pickup time by a weight would make someone who has
  waited the *dearest* person to match, so they would lose again whenever cars are scarce. Here a
  weight is a credit: a match costs its pickup seconds, less the weights of its rider and driver.
- **May an ignored offer be made again?** The spec only bars declined ones. But a nearby driver who
  never answers would then hold a rider forever, so an ignored pairing is barred until that request
  ends.
- **How long is "never"?** A declined pairing stays barred for the whole run, even for the rider's
  later requests. Nothing is saved, so a restart forgets it, along with everything else.
  Offer numbers start again too, so a stray accept from the last run could confirm another's offer.
- **Should first come get its own pickup times?** It only knows the round's, so in a tight market it
  leaves out riders whose listed cars are all taken, though others are free: 3% of 10,000 riders
  with as many cars. That flatters the round's count of matches. More times would cost more calls.

## Rules that must always hold
1. No driver or rider has two live offers, or gets an offer during a trip.
2. A declined pairing is never offered again.
3. Each round makes as many matches as its known pickup times allow, at the lowest weighted cost
   for that many.
4. A pickup is confirmed only when its driver accepts an offer that is still live, and only once.
5. Nobody who is left unmatched is forgotten, and being passed over only helps them next time.
6. The routing service is never called faster than its limit, and its trouble never holds up an
   answer to an offer. However long it's down, an accept that's sent in time is confirmed, even if
   nobody reads standard error.
7. No rider waits for good while a car in reach, which has a route and may be offered to them,
   stands idle.
8. Riders whom the service can't route never keep it from being asked about the others.

## Other rules
- Rounds begin a window apart, or as soon as the last one closes if it overran. There's no round
  while nobody is waiting. A rider who arrives during a round waits for the next.
- Each rider ranks the cars in reach, nearest first. A round asks about their first `--candidates`,
  and they reserve the first that no earlier rider has, which is asked about too. Riders who could
  reserve a car are asked about first, and then the longest waiting.
- Of cars that are equally near, to the millimeter, the one that signed on earlier comes first. A
  driver who signs off and on again counts from the later time.
- A car that gets null ranks behind every other car in reach, for that request alone. Among such
  cars, the one whose latest null is oldest comes first, and then the nearer. An answer with a time
  puts it back in its usual place. A new position doesn't, nor does signing off and on, and a failed
  call says nothing about any car.
- Each request is forgiven its first call that gives nothing usable. Each later one sends the rider
  to the back of the queue for calls, and they keep their weight. A call that's `not_asked` counts
  as neither.
- A call is never retried within a round, even if its connection drops.
- A call counts against the limit when it begins, for 1.1 seconds, to allow for delay on the way.
- If standard error is full, the line about failed calls waits for room, and is lost if the run
  ends first.
- A 429 pauses routing for its Retry-After, up to a day, or else for a second. It counts as
  `not_asked`.
- If two cars are equally quick, first come takes the one that's nearer in a straight line.
- A pickup time is from where the car was when the round began, and is used in that round only.
- A rider is carried forward by each round that leaves them out, and by each offer or pickup that a
  driver lets fall. Riders wait until they cancel.
- A driver is carried forward only by a round that knew a time for them, so a quiet hour earns no
  weight. A dropoff, a decline, an ignored offer or signing off resets it.
- A driver stays signed on until `offline`, however quiet. A position doesn't end a trip.
- A reply is timed when it's read. An accept exactly at the deadline is too late. Reading stops
  while a million events (about 150 MB) wait to be handled, as they may if nobody reads the output.
  A reply behind those is timed late, and may be refused.
- A decline of an offer that has expired or been withdrawn still bars the pairing, and ends any
  newer live offer of it. So declines and unanswered offers take memory until the run ends.
- An event that's read while a round is being solved takes effect just after it, so a rider who
  cancels then may get an offer that's withdrawn at once. But if a decline bars one of the planned
  matches, the round is solved again.
- Until the dropoff, a cancel or a sign-off cancels a confirmed pickup. After a sign-off, the rider
  waits again.
