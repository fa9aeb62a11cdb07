# Notes

## Open questions
- **What is a "weighted cost"?** Multiplying a pickup time by a weight would make someone who has
  waited the *dearest* person to match, so they would lose again whenever cars are scarce. Here a
  weight is a credit: a match costs its pickup seconds, less the weights of its rider and driver.
- **May an ignored offer be made again?** The spec only bars declined ones. But a nearby driver who
  never answers would then hold a rider forever, so an ignored pairing is barred until that request
  ends.
- **How long is "never"?** A declined pairing stays barred for the whole run, even for the rider's
  later requests. Nothing is saved, so a restart forgets it, along with everything else.

## Rules that must always hold
1. No driver or rider has two live offers, or gets an offer during a trip.
2. A declined pairing is never offered again.
3. Each round makes as many matches as its known pickup times allow, at the lowest weighted cost
   for that many.
4. A pickup is confirmed only when its driver accepts an offer that is still live, and only once.
5. Nobody who is left unmatched is forgotten, and being passed over only helps them next time.
6. The routing service is never called faster than its limit, and its trouble never holds up an
   answer to an offer.
