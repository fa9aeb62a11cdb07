# Ride matching rounds

A worker that matches riders and drivers in short rounds. It reads events on standard input, asks a
routing service for pickup times, and makes each round's best offers while earlier ones are still
being answered. It writes confirmed pickups, and compares each round with first-come matching.
Its `replay` command plays a log under several windows, to show what waiting buys.

## Try it

    stet build
    python3 demo/city.py tmp/main 30 --window 3s

That plays a busy city for 30 seconds. For each round it prints both ways' matches and mean pickup
times, then the seconds that a rider saved and the seconds that they were held. Try other windows.

To send your own events:

    python3 demo/routing_service.py 8571 & sleep 1
    ROUTING_URL=http://127.0.0.1:8571 tmp/main <<'END'
    {"type":"position","driver":"cab","at":{"lat":51.512,"lon":0}}
    {"type":"position","driver":"van","at":{"lat":51.507,"lon":0}}
    {"type":"request","rider":"ann","at":{"lat":51.510,"lon":0}}
    {"type":"request","rider":"bo","at":{"lat":51.514,"lon":0}}
    END
    kill $!

First come gives Ann the cab, which is nearest, and leaves Bo the van. The round swaps them, and
saves 55 seconds in all. `tmp/main --help` lists the options.

## Events and notices

Each is a JSON object on one line, with a `type`. A place is `{"lat":…,"lon":…}`.

| Event | Fields | Meaning |
|-|-|-|
| `request` | `rider`, `at` | A rider wants a car |
| `cancel` | `rider` | They no longer do |
| `position` | `driver`, `at` | A driver is here. Their first one signs them on |
| `accept`, `decline` | `offer` | A driver's reply |
| `dropoff` | `driver`, and optionally `offer` | The trip is over, and both people are free |
| `offline` | `driver` | A driver signs off |

| Notice | Fields, besides `ms` since the start |
|-|-|
| `offer`, `pickup` | `offer`, `rider`, `driver`, `pickup_seconds` |
| `offer_ended`, `pickup_canceled` | `offer`, `rider`, `driver`, and a `reason`: `declined`, `expired`, `rider_canceled`, `driver_offline`, `driver_lapsed` or `stopped` |
| `lapsed` | The `driver`, who has been silent for too long |
| `refused` | The `line` of an event that had no effect, and a `reason`: `already_requested`, `unknown_rider`, `unknown_driver`, `not_on_trip` or `offer_not_live` |
| `round` | `round`, `riders`, `drivers`, `known_times`, `clusters`, routing `calls`, and a `comparison` |
| `summary` | The last line: `rounds`, `pickups`, riders still `waiting`, and the sum of each `comparison` |

At the end of the input there is one last round. Then, or at SIGINT or SIGTERM, live offers are
withdrawn. A malformed line is reported on standard error and skipped, and the exit code is then 1.
It's 2 for a bad option or setting, and 3 if output was lost. If there may be many malformed lines,
keep reading standard error or send it to a file, since their reports wait for room in a full pipe.

Nothing is saved, so a restart forgets everything: riders, drivers, trips, declines and offer
numbers. Those begin again at 1, so don't pass a reply or a dropoff from one run on to the next, where
it could be taken for somebody else's offer.

**Dropoffs.** Have a `dropoff` name its trip, as in `{"type":"dropoff","driver":"cab","offer":1}`.
Unless that is the driver's present trip, it's refused as `not_on_trip` and changes nothing. An
`offer` that isn't a whole number, even null, makes the line malformed. A `dropoff` with no `offer`
ends whichever trip the driver is on, so it's **unsafe to resend**: it could end their next.

**Silence.** With `--silence TIME`, which is at least 1ms, a driver lapses when that long has passed
since their latest `position`. No other event breaks a silence, and a `position` at exactly that
moment comes after the lapse. A live offer of theirs ends first, and its rider is carried forward.
The driver is dropped and loses their weight, and their next `position` signs them on afresh. A trip
puts off a lapse, from the accept on: they lapse as it ends, if they're still silent. Without the
option, a driver stays until `offline`.

A round is solved again if a driver in its plan lapses meanwhile. So that this doesn't go on and on,
**that round then leaves out the drivers who are about to lapse**, and its plan is the best for
everyone else. Those are the drivers who would lapse within twice the time that its last plan took,
but within 5 seconds at most, or half of `--silence` if that's less. They stay signed on and keep
their weight. With 20,000 riders and cars, and a tenth of the positions lost, the first offer comes
about a tenth later than without `--silence`. A round whose every plan takes longer than those limits
may still be solved many times.

**Leaving twice.** A driver whose sign-off or lapse ends an offer or a pickup may be offered that
request once more. If it happens again, the pairing is barred until the request ends, as it is after
an ignored offer.

**Routing.** For each rider, the worker sends `POST /pickup-times` with
`{"from":[place,…],"to":place}`. The reply is `{"seconds":[40,null,…]}`, with whole seconds for each
car, or null if it has no route. A round begins calls for `--routing-time`, and each call has that
long for its reply. So a round waits for at most twice that, and goes ahead with whatever has come.
A round's `calls` counts those `answered`, `failed` and `not_asked`. If any failed, it also has
`first_failure`, with a reason such as `"status 500"`. The first round that has one writes a line to
standard error too, and no later round does.

A rider's call is about their nearest cars, but one that got null goes behind the others until it
gets a time or the request ends. So the cars with no route are tried in turn, after all the rest.

**Cost.** A match costs its pickup seconds, less the weights of its rider and driver. Weights start
at 0, and grow by `--rider-weight` or `--driver-weight` each time that someone is carried forward.

**The comparison.** `batch` is what the round offered. `first_come` is what it would have offered if
each rider, in order of arrival, had taken the quickest car left. `both` covers the riders that both
ways serve, with their total `seconds_saved` and the `ms_held` that they waited for this round. First
come gets the same people and known times as the round, so it isn't a separate history: it can use a
car that came free during the wait, and it can't use one that wasn't asked about. So this can
understate first come's matches: it leaves out a rider whose listed cars are all taken, even if
others are free. A replay has neither gap.

## Replaying a log

`replay` plays a log on the log's own clock, once sending the nearest car and once for each window.
Each play is a history. It needs no routing service.

    tmp/main replay --windows 3s,600ms <<'END'
    {"ms":0,"type":"position","driver":"cab","at":{"lat":51.512,"lon":0}}
    {"ms":0,"type":"position","driver":"van","at":{"lat":51.507,"lon":0}}
    {"ms":500,"type":"request","rider":"ann","at":{"lat":51.51,"lon":0},"to":{"lat":51.52,"lon":0}}
    {"ms":1000,"type":"request","rider":"bo","at":{"lat":51.514,"lon":0},"to":{"lat":51.52,"lon":0}}
    END

It writes a line for each history: the nearest car first, as window 0, then the windows as given.

    {"window_ms":0,"served":2,"canceled":0,"unserved":0,"wait_ms":{"mean":64500,"p90":99000,"max":99000},"pickup_seconds":125,"both":{"riders":2,"ms_saved":0,"better":0,"worse":0}}
    {"window_ms":3000,"served":2,"canceled":0,"unserved":0,"wait_ms":{"mean":39250,"p90":46500,"max":46500},"pickup_seconds":70,"both":{"riders":2,"ms_saved":50500,"better":1,"worse":1}}
    {"window_ms":600,"served":2,"canceled":0,"unserved":0,"wait_ms":{"mean":64650,"p90":99200,"max":99200},"pickup_seconds":125,"both":{"riders":2,"ms_saved":-300,"better":0,"worse":2}}

A window of 3 s sees both riders and swaps their cars, which saves 50.5 seconds in all, though Ann
waits longer. One of 600 ms sees them one at a time, and only holds them up. For a whole day, try
`python3 demo/day.py | tmp/main replay --windows 1s,3s,10s`.

| Field | Meaning |
|-|-|
| `served`, `canceled`, `unserved` | Riders who boarded, who canceled first, and who are still waiting at the end |
| `wait_ms` | From request to boarding, for the served, or null if there are none. The `mean` rounds down, and `p90` is the shortest wait that at least 90% don't exceed |
| `pickup_seconds` | The total of the drives to the served riders |
| `both` | The `riders` served here and by the nearest car, their total `ms_saved`, which may be negative, and how many waited less (`better`) or more (`worse`) here |

**Options.** `--windows` (3s by default), `--speed` in whole meters a second (8) and `--reply-time`
(2s). `--offer-time`, `--silence`, the two weights, `--candidates` and `--radius` are the worker's. A
bad option exits with 2.

**The log** has `position`, `offline`, `request` and `cancel` events. Each has a whole `ms`, from 0
up, which never falls and may be a Unix time. A request also has a place `to`, and may list drivers
in `declined_by` and `ignored_by`. No two requests name the same rider. Blank lines are skipped. The
first bad line is reported by its number, with exit code 1 and no output. Lost output exits with 3.

**Every history** follows the worker's rules, and these:
- A drive takes its straight-line meters over the speed, to the nearest second.
- A driver in `declined_by` declines after the reply time. Otherwise one in `ignored_by` never
  replies. Any other accepts after the reply time.
- The rider boards `pickup_seconds` after the accept. The car drives to `to`, and is free there.
- Each history moves its own cars, so a `position` only signs a driver on, or breaks their silence.
  A canceled pickup leaves the car where it started.
- A cancel after boarding is ignored, and so are events that the worker would refuse.
- A sign-off after boarding takes effect at that trip's dropoff, before the car can be offered again.
  A `position` before the dropoff calls it off, and a further `offline` counts anew. A `position` in
  the dropoff's own millisecond comes after it, and signs the driver on afresh.
- Within one millisecond, replies, expiries, boardings and dropoffs come first, then lapses, then
  the log's lines in order, then matching. After the log's end, play goes on until nobody else can
  be served, and drivers go on lapsing.
- With a window, a round falls at each positive multiple of it. It's the worker's round, with every
  call answered at once.
- With the nearest car, nobody is held. Whenever anything happens, each waiting rider, in order of
  request, is offered the nearest free car in reach that may be offered to them, whatever the weights.

**What a replay leaves out**
- Streets and traffic. Every car has a route, and they all go straight at one speed.
- The routing service's delay, limits and failures, and the time that a round takes to solve. So it
  holds riders for less time than the live worker would.
- Cars that cruise, or move toward demand, and the time that it takes to get in and out.
- People who react. A rider cancels when the log says so, however long they've waited or however near
  their car is, and a driver's answer and sign-off don't depend on the drive.
- The waits of riders who aren't served. Histories may serve different riders, so read `wait_ms`
  together with the counts and `both`.

A day of 20,000 requests and 500 cars takes under half a second for each history, and 1 to 7 seconds
if there are too few cars and thousands wait, or all 20,000 ask at once. A crowd of 10,000 riders and
20,000 free cars takes about a second in all, and 60 MB. With `--silence` and 1.4 million positions,
the day takes 1 to 4 seconds. Each sign-on looks at the waiting riders, so a silence so short that
every position is one, and nobody is served, takes about 90 seconds.

## What's proved, and what's tested

**Proved**
- Nobody has two live offers or trips, and nobody is held by one that has ended. No event ends a
  trip but its rider's cancel, or its driver's dropoff or sign-off, and no lapse ends one. A dropoff
  that names an offer ends no other trip, and no other rider's request.
- A decline bars its pairing for the rest of the run, even if the offer had expired or been
  withdrawn, and nothing else bars one for good. No live offer is for a declined pairing.
- One request is offered the same car at most twice, however often its driver leaves and comes back.
- A pickup is confirmed exactly when a live offer is accepted before its deadline, and only once.
- Expiry ends every live offer that is due, and no other.
- A request ends only by its rider's cancel or dropoff, and its weight never falls.
- Every waiting rider is in the worker's next round, though it may not ask for their pickup times.
  A round carries forward, once each, the riders that it leaves with no offer, and the drivers that
  it leaves with none though it had a time for them.
- A round's offers, and its `offer` notices, are the best plan for its answers: no other has more
  matches, and none with as many has a lower weighted cost. Every time that it was given counts,
  unless one of the two has left or is busy, the pairing is barred, or the driver was left out.
- A round leaves a driver out only once a lapse has spoiled one of its plans, and only if it was their
  lapse, or they're within 5 seconds, and half the silence time, of lapsing.
- A position keeps its driver from being silent for exactly the silence time, and no other event
  does. Without `--silence`, nobody is silent. The worker makes no offer to a silent driver.
- A driver who isn't silent stays until they sign off. Each look for lapses drops every driver who
  has fallen silent since the last, unless they're on a trip.
- Each routing call waits for a turn from the rate limiter, and is sent once, with the HTTP client's
  resending and redirects turned off. Nothing else uses the network.
- A rider keeps their number in the queue for calls until two of their calls have been counted as
  giving nothing usable. Counting them, and the order in which calls are then made, is only tested.
- A full standard error can stop the worker's own code only when it reports bad input or exits. The
  one exception is the line about failed calls, where standard error can't be opened as a stream.
  That this line is written once, and that the HTTP client writes nothing there, is only tested.
- In each of a replay's lines, `served`, `canceled` and `unserved` add up to the requests in the log.
  A line is worked out from just the log and its own settings, with no other window and no clock.
- A replay's offers are made by the worker's market, so the rules above on offers, declines and
  pickups hold there too. Each of its rounds is the best plan for the times and weights it's given.
- In a replay, no line of the log, reply, expiry, lapse or matching ends a trip whose rider has
  boarded, and its car isn't offered while it lasts. That its dropoff comes on time is only tested.

These proofs begin at an event and its time, or at a round's answers, and end at the notices or
figures that are ready for output. In the worker, an event's time is when it's read, and not when it
was sent. The proofs don't rule out a crash, and don't say that a round ever closes or that a rider
ever gets a car.

**Checked on every round, by a check that's proved right:** the solver's matching, which the best
plan rests on. If the solver ever failed that check, the worker would stop and make none of those
offers. That it passes is only tested.

**Checked on every offer of a replay:** that its driver isn't silent. If one were, the replay would
stop with no output. That none ever is, is only tested.

**Only tested**
- Reading events and timing them, writing notices, the options, when rounds and timers run, and
  shutting down. So is that a decline which is read during a solve keeps its pairing from being
  offered.
- When lapses are looked for, their order and their notices, and that a silent driver lapses as their
  trip ends. So is which positions count, of those that are read during a solve or are in a replay's
  log, and that lapses can't keep a round from closing, or hold it up for long.
- Which cars are asked about and in what order, reading the service's replies, the rate itself and
  the pause after a 429. So is that routing trouble never holds up an answer to an offer, even
  if nobody reads standard error, and that a service which replies in time has every call used.
- That nobody is left beside an idle car with a route, and that riders with no route don't keep the
  others from being asked about. NOTES.md states three limits of the first.
- That a request adds its rider, that a position signs on or moves its car, and what else events do
  to trips and weights. So is that an ignored offer isn't made again for that request, that a driver
  who has left it only once isn't barred, and that more weight never costs a rider their match.
- The notices other than `offer` and `pickup`, including the comparison with first come.
- The rest of a replay: reading the log, its clock and drives, the nearest car, each request's fate
  and the other figures. For speed, it skips rounds that can't make an offer, leaves out people who
  can't change one, and makes up their weight later. That this changes nothing is checked against a
  model that holds every round with everybody.

A slow model predicts every question and notice of random stories, in which calls fail, and cars
tie, fall silent, have no route or are out of reach. Other tests run the whole worker against a
routing service that hangs, fails and drops connections, and with a slow reader of its output. The
largest is a round of 10,000 riders and 20,000 cars, which takes the worker under 3 seconds of
processor time and 80 MB. Choosing cars takes time in proportion to riders times cars, and replies
to offers are confirmed after it.
