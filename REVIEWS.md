# Reviews

Each is of the program as it was then. Of the bugs, only 5 is still open. A `dropoff` can now name its
trip, and a replay's car now finishes its trip before it signs off.

## 2027-01-09, of 55c1b88

Two bugs, both with `--silence`. None was found without it.

### Bugs

**1. A rider is offered the same unanswering car for good, while another stands idle.**
The cab reports every 10 s and never answers an offer. The van is 111 m farther off, reports every
5 s and would accept.

    python3 -c '
    import json
    def say(s, type, lat, **rest): print(json.dumps(dict(ms=s*1000, type=type, at=dict(lat=lat, lon=0), **rest)))
    say(0, "request", 51.5, rider="ann", to=dict(lat=51.51, lon=0), ignored_by=["cab"])
    for s in range(0, 3600, 5):
        if s % 10 == 0: say(s, "position", 51.501, driver="cab")
        say(s, "position", 51.502, driver="van")' | tmp/main replay --silence 10s

- *Right:* Ann gets the van after an offer or so. Rule 7 in NOTES.md says that no rider waits for
  good beside an idle car, and none of its three limits applies. Without `--silence`, or with
  `10001ms`, she waits 45 s by the nearest car and 48 s with the window.
- *Seen:* by the nearest car she waits 3,630 s, which is until the cab leaves the log. With the
  window she waits 111 s, so the line says that holding her **saved 3,519 s**, where it really cost
  3 s. With `--driver-weight 0` or `--candidates 1`, she waits the whole hour with the window too.
- *The worker too:* take the same places, `--silence 11s`, a cab that reports at 1.5 s and every
  12 s after, and a van that reports every second. Ann got eight offers of the cab, each ended by
  `driver_lapsed`, and the van at 99 s. Without `--silence` she got it at 18 s. With
  `--driver-weight 0` she had had only the cab, ten times, when the run was stopped at 2 minutes.

NOTES.md does let an offer that a lapse ended be made again, but not at the cost of rule 7. This was
only seen with a silence time shorter than the offer time.

**2. Ordinary lapses hold a large round open for up to a minute and a half.**
Take as many riders as cars, placed as in test/large.py. Each car reports every 5 s, evenly
staggered, and each report is lost with a chance of 10%. The riders all ask at 16 s. Run the worker
on demo/routing_service.py, with `--silence 12s --routing-rate 1000000 --routing-time 10s` (`30s` for
the larger).

| Riders, and cars | From the requests to the first offer | The same without `--silence` |
|-|-|-|
| 10,000 | 25 s and 31 s, in two runs | 4.5 s |
| 20,000 | 89 s, with 85 s of processor time | 9 s, with 4 s |

- *Right:* offers within seconds, as without `--silence`. About 0.2% of the cars lapse in a second.
  README.md says that a round waits at most twice `--routing-time` for its times, and that a larger
  one than the first takes under 3 s of processor time.
- *Seen:* nobody in the city gets an offer for that long, not even a rider who asks meanwhile, far
  away and beside a free car. The larger round then made 17,113 offers in place of 19,980, from
  pickup times over a minute old.
- It takes a big round with few spare cars. With 3,000 of each, or 10,000 riders and 11,000 cars,
  there was no delay to speak of.

### For the owner to decide

README.md or NOTES.md names each of these gaps. Each was tried, and could hurt someone.

- **A driver whose phone dies after accepting never lapses.** At over five times the silence time,
  the rider still had that pickup and no notice, with a free car nearby. Asking again was refused as
  `already_requested`. The ticket makes no exception for trips. This is NOTES.md's open question.
- **A driver who lapses and returns while a round waits for its times keeps their old time.** One
  signed on afresh 111 km away, far outside the radius, and was offered with `pickup_seconds` 14.
- **Rule 7's three limits are real.** The likeliest is one car whose place makes the service answer
  500. A rider beside it and a good car got no offer in 50 rounds.
- **Offer numbers begin again after a restart,** so a late `accept` of the old offer 1 confirms the
  new offer 1, for other people.
- **If nobody reads standard error, 1,000 lines of an unknown type stop all matching.** With
  `--silence 1s`, a driver who reported every 200 ms throughout then lapsed.
- **In a replay, signing off and on with a rider aboard frees the car at once.** It served a second
  rider 21 s into the log, during a 23-minute trip. Each history has its own trips, so any short
  break in a real log can do this, and make the fleet look larger.
- **A replay whose `--reply-time` isn't below `--offer-time` serves nobody,** with exit 0 and no
  warning.

### Also tried, with nothing found

- 4,000 random logs against a model written for this review, with lapses, sign-offs, cancels,
  declines, Unix times and the 180th meridian. All 11,565 histories that had no tied plans agreed.
- 30 s of random events in the worker, with slow and failing calls: nobody had two live offers, no
  declined pairing came back, and no steady driver lapsed.
- A 429, a signal, output that's unread or full, and the worker piped into itself.
- A byte-order mark, CRLF, bad UTF-8, odd names, repeated keys, deep nesting and a line cut short.
- The smallest and largest options, and a day's replay with windows from 1 ms to 24 h.

## 2027-01-09, a second review, of a1cb8e8

The code is the same as above, so bugs 1 and 2 are still open. This review found three more, and
none of them needs `--silence`.

### Bugs

**3. A driver who signs off and on keeps a rider from an idle car for good.**
This is bug 1's harm with no lapse and no option, so a cure for lapses alone would miss it. The cab
never answers. It signs off and on every 10 s, as a driver might to dodge an offer. The van is
111 m farther off, and would accept.

    python3 -c '
    import json
    def say(s, type, **rest): print(json.dumps(dict(ms=s*1000, type=type, **rest)))
    def at(lat): return dict(lat=lat, lon=0)
    say(0, "request", rider="ann", at=at(51.5), to=at(51.51), ignored_by=["cab"])
    say(0, "position", driver="van", at=at(51.502))
    for s in range(0, 3600, 10):
        say(s, "offline", driver="cab")
        say(s, "position", driver="cab", at=at(51.501))' | tmp/main replay

- *Right:* Ann gets the van after an offer or so, by rule 7, none of whose limits applies. Without
  the `offline` lines she waits 45 s by the nearest car and 48 s with the window.
- *Seen:* by the nearest car she waits 3,635 s, which is until the log ends. With the window she
  waits 111 s, so the line says that holding her **saved 3,524 s**. With `--driver-weight 0` or
  `--candidates 1`, she waits the whole hour with the window too.
- *The worker too:* have the cab sign off and on a second after each offer. Ann got eight offers of
  the cab, and the van at 27 s. With the van at latitude 51.52, or with either of those options, she
  had had only the cab, 33 times, when the run was stopped at 100 s.

**4. A replay takes minutes over a crowd that the worker matches in seconds.**
It takes many riders and many free cars at the same time, placed here as in test/large.py.

    python3 -c '
    import json, random
    def at(): return dict(lat=random.gauss(51.5, 0.03), lon=random.gauss(0, 0.05))
    def say(ms, type, **rest): print(json.dumps(dict(ms=ms, type=type, at=at(), **rest)))
    for n in range(10000): say(0, "position", driver=f"d{n}")
    for n in range(5000): say(1, "request", rider=f"r{n}", to=at())' | tmp/main replay

| Riders | Cars | `replay`, with its two histories | The worker's round, with its routing calls |
|-|-|-|-|
| 2,500 | 5,000 | 8 s | 0.7 s |
| 5,000 | 10,000 | 87 s | 1.4 s |
| 10,000 | 20,000 | stopped at 8 minutes, with no output and 890 MB | 2.6 s |

- *Right:* seconds. A replay's round is the worker's with every call answered at once, and README.md
  gives the last row as a size that the worker handles. Its only warning about a crowd is that 20,000
  riders at once take 10 to 30 seconds, which is with 500 cars.
- *Seen:* twice the city takes ten times as long. The worker read the same logs, with
  `--window 1h --routing-rate 1000000 --routing-time 2m`.
- A long window gathers such a crowd too. With 10,000 cars, and 10,000 requests spread over ten
  minutes, `--windows 3s` took 7 s and `--windows 5m` took 53 s.

**5. When routing calls are short, later riders get the calls of those who have waited longer.**
Each rider here has a car to themselves. Start demo/routing_service.py on port 8571.

    python3 -c '
    import json
    for n in range(200):
        print(json.dumps(dict(type="position", driver=f"d{n}", at=dict(lat=n/10, lon=0))))
        print(json.dumps(dict(type="request", rider=f"r{n}", at=dict(lat=n/10, lon=0))))' |
    ROUTING_URL=http://127.0.0.1:8571 tmp/main --routing-rate 10 --routing-calls 50 --routing-time 10s

- *Right:* the round's 100 offers go to r0 to r99. NOTES.md says that the longest waiting are asked
  about first, and no call failed.
- *Seen:* they go to r0 to r90 and **r131 to r139**, in three runs of three. With just
  `--routing-rate 2 --routing-time 10s`, r25 takes the place of r19.
- It's a small harm. In longer runs it came back in round after round, but the rider at the head of
  the queue wasn't seen to be passed over twice. It wasn't seen with the default options.

### For the owner to decide

Each of these follows the rules as they're written. Each was tried, and could hurt someone.

- **A replay counts the drivers' weights as a cost of waiting.** Rounds favor cars that were passed
  over, and the nearest car doesn't. On `demo/day.py 20000 2000`, a window of 1 ms loses 30,315 s in
  all, and none with `--driver-weight 0`. The default 3 s loses 63,524 s, or 31,062 s without that
  weight. So half of the figure that the economists want comes from something else.
- **One crowd can use all the routing calls, for one match a round.** Take 100 riders who share one
  car with a route, which comes free for each round, and 100 cars in their reach that have none.
  A later rider, far away and beside an idle cab, waited 156 s for an offer. Without the 100 cars it
  was 3 s. Rule 8 doesn't cover this, since each of the crowd's calls gives one time.
- **If the only car misses one offer, its rider never gets another,** unless they cancel and ask
  again. The car stood 111 m away and reported every second, and no notice said why.
- **In the worker, a sign-off with a rider aboard sends a second car** to where they were picked up,
  and the real `dropoff` is then refused. The worker can't tell that they've boarded.
- **A repeated `dropoff` ends the driver's next trip,** if that has begun, since it names no offer.
  That rider is forgotten with no notice, and the car was offered to a third.
- **A service that closes each connection without saying so fails about 30% of calls,** since none
  is retried. All 200 riders were served in the end, in seven rounds in place of four.

### Also tried, with nothing found

- Routing URLs with a path or a query. Replies by HTTP/1.0, in chunks, dripped, redirected, 50 MB
  long, or with odd numbers or bytes. A service that's slow, hangs or closes idle connections.
- The rate limit, as the service saw it, under six sets of options, and 1.6 million positions a
  second arriving during rounds.
- A signal in the middle of a very large round, and 20,000 riders at one spot.
- A replay of 7.2 million positions from 10,000 cars, which took 24 s and 900 MB, and gave the same
  lines with `--silence 30s`.
- Options that are repeated, misspelled or put before `replay`, and standard input that's closed or
  a folder.
