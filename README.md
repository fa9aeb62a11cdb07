# Ride matching rounds

A ride-hailing service can send each rider the nearest car at once. Or it can hold riders for a few
seconds, called a *window*, and then choose the best pairing for all of them together, in a *round*.
This program is for finding out what those seconds of waiting buy. It has two commands:

- **The replay** plays a log of requests and drivers both ways, and compares the riders' waits.
- **The worker** matches riders and drivers in rounds as they arrive, with pickup times from a
  routing service.

Build it with `stet build`, which writes `tmp/main`. Run the examples from this folder. Those that
use demo/ need Python 3.

## Seeing what waiting buys

This log has two cars and two riders. Ann asks half a second in, and Bo half a second later.

    tmp/main replay --windows 3s,600ms <<'END'
    {"ms":0,"type":"position","driver":"cab","at":{"lat":51.512,"lon":0}}
    {"ms":0,"type":"position","driver":"van","at":{"lat":51.507,"lon":0}}
    {"ms":500,"type":"request","rider":"ann","at":{"lat":51.51,"lon":0},"to":{"lat":51.52,"lon":0}}
    {"ms":1000,"type":"request","rider":"bo","at":{"lat":51.514,"lon":0},"to":{"lat":51.52,"lon":0}}
    END

The replay plays the log once sending the nearest car, and then once for each window. Each play is
called a *history*, and gets one line. The nearest car's comes first, as window 0.

    {"window_ms":0,"served":2,"canceled":0,"unserved":0,"wait_ms":{"mean":64500,"p90":99000,"max":99000},"pickup_seconds":125,"both":{"riders":2,"ms_saved":0,"better":0,"worse":0}}
    {"window_ms":3000,"served":2,"canceled":0,"unserved":0,"wait_ms":{"mean":39250,"p90":46500,"max":46500},"pickup_seconds":70,"both":{"riders":2,"ms_saved":50500,"better":1,"worse":1}}
    {"window_ms":600,"served":2,"canceled":0,"unserved":0,"wait_ms":{"mean":64650,"p90":99200,"max":99200},"pickup_seconds":125,"both":{"riders":2,"ms_saved":-300,"better":0,"worse":2}}

### Reading the result

Start with `ms_saved`, which is what a window bought. In the first history, Ann takes the cab, and
Bo is left with the distant van. A window of 3 seconds sees both riders and swaps their cars. That
saves 50.5 seconds in all, though Ann waits longer. A window of 600 ms sees them one at a time, so
it only holds them up, and loses 0.3 seconds.

| Field | Meaning |
|-|-|
| `served`, `canceled`, `unserved` | How many riders boarded, canceled before that, or were still waiting at the end. |
| `wait_ms` | How long the served riders waited, from request to boarding, or null if there are none. The `mean` is rounded down, and `p90` is the shortest wait that at least 90% don't exceed. |
| `pickup_seconds` | How long the cars drove to fetch the served riders, in all. |
| `both` | This covers the `riders` who were served both here and by the nearest car. `ms_saved` is how much less they waited here in all, and is negative if they waited more. `better` counts those who waited less, and `worse` those who waited more. |

Histories may serve different riders, and the waits of the others aren't counted. So read `wait_ms`
together with the counts and with `both`.

To try a made-up day of 20,000 requests and 500 cars, which takes a few seconds, run:

    python3 demo/day.py | tmp/main replay --windows 1s,3s,10s

### Two things that can mislead a comparison

A round doesn't only look at pickup times. Someone who is left unmatched is *carried forward* to the
next round and gains *weight*, which is a credit in seconds. A match costs its pickup seconds, less
the weights of its rider and driver, so those who have waited are favored. Weights start at 0, and
grow each time by `--rider-weight` (15 by default) or `--driver-weight` (2).

- **A shorter window also ages riders faster,** because weights grow by the round. That can decide
  which window wins. In one log with too few cars, windows of 1, 3 and 10 seconds gave mean waits of
  285, 247 and 196 seconds. With both weights at 0, they gave 132, 138 and 143.
- **The nearest car ignores weights, so their effect is counted as the window's.** On
  `demo/day.py 20000 2000`, a window of 3 seconds loses 63,524 seconds in all. With
  `--driver-weight 0`, it loses 31,062.

To see what the waiting alone does, run the replay again with `--rider-weight 0 --driver-weight 0`.

### What a replay leaves out

- There are no streets and no traffic. Every car has a route, and they all go straight at one speed.
- Routing never fails or takes time, and nor does solving a round. So a replay holds riders for less
  time than the worker would.
- Cars don't cruise or move toward demand, and riders take no time to get in and out.
- People don't react. A rider cancels when the log says so, however near their car is, and a
  driver's answer and sign-off don't depend on the drive.

## Running the worker

The worker reads events from standard input, and writes notices to standard output. It asks the
service at `ROUTING_URL` for pickup times, and demo/ has a stand-in for that.

    python3 demo/routing_service.py 8571 & sleep 1
    ROUTING_URL=http://127.0.0.1:8571 tmp/main <<'END'
    {"type":"position","driver":"cab","at":{"lat":51.512,"lon":0}}
    {"type":"position","driver":"van","at":{"lat":51.507,"lon":0}}
    {"type":"request","rider":"ann","at":{"lat":51.510,"lon":0}}
    {"type":"request","rider":"bo","at":{"lat":51.514,"lon":0}}
    END
    kill $!

The worker offers Ann the van and Bo the cab. It then reports the round, which saved 55 seconds over
serving them in order of arrival. Since the input has ended, it withdraws both offers and sums up.
In real use the input stays open, and each driver answers with an event such as
`{"type":"accept","offer":1}`, which confirms the pickup. `tmp/main --help` lists the options.

To watch it run a busy city for 30 seconds, with drivers who answer, run:

    python3 demo/city.py tmp/main 30 --window 3s

For each round, that prints the matches and their mean pickup time, and then the same for first-come
matching. The last two columns are how many seconds a rider saved and was held, on average.

## What is proved, and what is only tested

These are proved for every input. `stet prove --list-claims` prints the full list, exactly as
stated.

- Nobody has two live offers or trips at once.
- A declined pairing is never offered again, and one request is offered the same car at most twice.
- A pickup is confirmed exactly when a live offer is accepted before its deadline, and only once.
- A round makes as many matches as its pickup times allow, at the lowest weighted cost for that
  many. Every time counts, unless one of the two has left or is busy, the pairing is barred, or the
  driver was left out after a lapse, as "Drivers who fall silent" says below. This rests on a proved
  check of the solver's answer, which runs in every round. If an answer ever failed it, the program
  would stop and make none of those offers.
- A request ends only by its rider's cancel or dropoff, and its weight never falls. Every waiting
  rider is in the worker's next round, though it may not ask for their pickup times.
- A dropoff that names an offer ends no other trip, and a lapse ends no trip at all.
- The worker makes no offer to a driver who has fallen silent, and a driver who hasn't stays until
  they sign off. A replay checks the first of these on every offer.
- Each routing call waits for a turn from the rate limiter, and is sent only once.
- A replay counts each request exactly once, and a window's line doesn't depend on the other
  windows. The first three rules above hold there too, and each round is the best for the times and
  weights that it's given.

The proofs begin once an event has been read, timed and taken up, and end before a notice is
written. They don't rule out a crash, or promise that a round closes or that a rider gets a car.

These are only tested:

- Reading input, writing output, the options, shutting down, and when rounds, expiries and lapses
  happen. That includes the events that are read while a round is being solved.
- Which cars are asked about and in what order, and that nobody waits for good beside an idle car.
  NOTES.md gives the limits of both.
- That the rate limiter keeps to its rate, and that routing trouble never holds up an accept.
- That the solver passes its check.
- The figures of the worker's comparison with first come.
- A replay's clock, drives and waits, its choice of the nearest car, and its shortcuts for speed.

The tests compare the worker's matching, and the replay, with slow, plain models on random stories.
They also run the whole worker against a routing service that hangs and fails, and both commands
with 10,000 riders and 20,000 cars. Run all the checks with `stet prove --thorough` and then
`stet test --thorough --scripts`.

## The worker in detail

NOTES.md has the finer rules, such as the order of routing calls and when a pairing is barred.

### Events and notices

Each is a JSON object on one line, with a `type`. A place is `{"lat":…,"lon":…}`.

| Event | Fields | Meaning |
|-|-|-|
| `request` | `rider`, `at` | A rider wants a car. |
| `cancel` | `rider` | They no longer do. |
| `position` | `driver`, `at` | A driver is here. Their first position signs them on. |
| `accept`, `decline` | `offer` | A driver answers an offer. |
| `dropoff` | `driver`, and optionally `offer` | The trip is over, and both people are free. |
| `offline` | `driver` | A driver signs off. |

Every notice has `ms`, the time since the worker started, as well as these fields.

| Notice | Fields |
|-|-|
| `offer`, `pickup` | `offer`, `rider`, `driver`, `pickup_seconds` |
| `offer_ended`, `pickup_canceled` | `offer`, `rider`, `driver`, and a `reason`: `declined`, `expired`, `rider_canceled`, `driver_offline`, `driver_lapsed` or `stopped` |
| `lapsed` | The `driver`, who has been silent for too long |
| `refused` | The `line` of an event that had no effect, and a `reason`: `already_requested`, `unknown_rider`, `unknown_driver`, `not_on_trip` or `offer_not_live` |
| `round` | `round`, `riders`, `drivers`, `known_times`, `clusters`, routing `calls`, and a `comparison` |
| `summary` | `rounds`, `pickups`, the riders still `waiting`, and the sum of each `comparison` |

Have a `dropoff` name its trip, as in `{"type":"dropoff","driver":"cab","offer":1}`. Unless that is
the driver's present trip, it's refused as `not_on_trip` and changes nothing. An `offer` that isn't
a whole number, even null, makes the line malformed. A `dropoff` with no `offer` ends whichever trip
the driver is on, so it's **unsafe to resend**: it could end their next trip.

### The comparison with first come

In a round's `comparison`, `batch` is what the round offered. `first_come` is what it would have
offered if each rider, in order of arrival, had taken the quickest car that was left. `both` covers
the riders whom both ways serve, with their total `seconds_saved`, and the `ms_held` that they
waited for this round.

First come is rougher than a replay's nearest car, because it only has this round's people and
pickup times. It can use a car that came free during the wait. It can't use one that wasn't asked
about, so it may leave out a rider even though other cars are free.

### The routing service

For each rider, the worker sends `POST /pickup-times` with `{"from":[place,…],"to":place}`, where
`from` has the cars near them. The reply is `{"seconds":[40,null,…]}`, with whole seconds for each
car, or null if it has no route.

A round begins calls for `--routing-time`, and each call has that long for its reply. So a round
waits for at most twice that time, and then goes ahead with whatever has come. Its `calls` counts
those that were `answered`, `failed` and `not_asked`. If any failed, it also has `first_failure`,
with a reason such as `"status 500"`. Only the first such round also writes a line to standard
error.

### Drivers who fall silent

A driver normally stays until they sign off. With `--silence TIME`, which must be at least 1ms, they
*lapse* when that long has passed since their latest `position`. No other event breaks a silence,
and a `position` at exactly that moment comes after the lapse.

A lapse ends the driver's live offer, if they have one, and its rider is carried forward. The driver
is then dropped and loses their weight, and their next `position` signs them on afresh. A driver who
has accepted a trip doesn't lapse until it ends, and only if they're still silent then.

If a driver in a round's plan lapses while it's being solved, the round is solved again. So that
this doesn't go on and on, **that round then leaves out the drivers who are about to lapse**, and
its plan is the best for everyone else. It leaves out those who would lapse within twice the time
that its last plan took, but it looks no more than 5 seconds ahead, or half of `--silence` if that's
less. They stay signed on and keep their weight. A round whose every plan takes longer than that may
still be solved many times.

### Stopping and restarting

At the end of the input there is one last round. Then, or at SIGINT or SIGTERM, the worker withdraws
its live offers and writes the `summary`.

A malformed line is reported on standard error and skipped, and the exit code is then 1. If there
may be many such lines, keep reading standard error or send it to a file, since their reports wait
for room in a full pipe. The exit code is 2 for a bad option or setting, and 3 if output was lost.

Nothing is saved, so a restart forgets all riders, drivers, trips and declines. Offer numbers begin
again at 1, so don't pass a reply or a dropoff from one run on to the next, where it could be taken
for somebody else's offer.

## The replay in detail

### Its options and its log

`--windows` lists the windows to try (3s by default). `--speed` is in whole meters a second (8), and
`--reply-time` is how long a driver takes to answer (2s). `--offer-time`, `--silence`, the two
weights, `--candidates` and `--radius` mean what they do for the worker.

The log has the worker's `position`, `offline`, `request` and `cancel` events. Each has a whole
number `ms`, from 0 up, which never falls and may be a Unix time. A request also has a place `to`,
and may list drivers in `declined_by` and `ignored_by`. No two requests may name the same rider.
Blank lines are skipped.

The first bad line is reported by its number, with exit code 1 and no output. The exit code is 2 for
a bad option, and 3 if output was lost.

### How a history is played

Every history follows the worker's rules, and these:

- With the nearest car, nobody is held. Whenever anything happens, each waiting rider, in order of
  request, is offered the nearest free car in reach that may be offered to them.
- With a window, a round falls at each positive multiple of it. It's the worker's round, with every
  routing call answered at once.
- A drive takes its straight-line meters divided by the speed, to the nearest second.
- A driver in `declined_by` declines after the reply time. Otherwise, one in `ignored_by` never
  replies. Any other driver accepts after the reply time.
- The rider boards `pickup_seconds` after the accept. The car drives to `to`, and is free there.
- Each history moves its own cars, so a `position` only signs a driver on, or breaks their silence.
  A canceled pickup leaves the car where it started.
- A cancel after boarding is ignored, and so are events that the worker would refuse.
- A sign-off after boarding takes effect at that trip's dropoff, before the car can be offered
  again. A `position` before the dropoff calls it off, unless another `offline` follows. A
  `position` in the dropoff's own millisecond comes after it, and signs the driver on afresh.
- Within one millisecond, replies, expiries, boardings and dropoffs come first, then lapses, then
  the log's lines in order, and then matching.
- After the log's end, play goes on until nobody else can be served, and drivers go on lapsing.

## Speed

A day of 20,000 requests and 500 cars replays in under a second for each history, or in several
seconds if thousands wait at once. A silence so short that every position is a new sign-on can take
minutes.

A round of 10,000 riders and 20,000 cars takes the worker under 3 seconds of processor time and 80
MB. Choosing which cars to ask about takes time in proportion to riders times cars, and an accept
that comes meanwhile is confirmed afterward.

## Finding your way in src/

| Start at | For |
|-|-|
| main.stet | The options, and the choice of command |
| market.stet | The rules on riders, drivers, offers and rounds, which both commands share |
| batches.stet | Solving a round, and comparing it with first come |
| worker.stet | The worker's tasks and timers |
| replay.stet, history.stet | The replay, and one play of its log |

The spec functions in round_rules.stet, and the slow models in audit.tests and slow_history.tests,
repeat the code's rules on purpose. Keep them apart from it, or one slip would change both.
