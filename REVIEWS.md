# Reviews

## 2027-01-09, of 55c1b88

Two bugs, both with `--silence`. None was found without it.

### Bugs

**1. A rider is offered the same unanswering car for good, while another stands idle.**
The cab reports every 10 s and never answers an offer. The van is 111 m farther off, reports every
5 s and would accept.

    python3 -c '
    import json
    def say(s, type, lat, **rest): print(json.dumps(dict(ms=s*1000, type=type, at=dict(lat=lat, lon=0), **rest)))
    say(0, "request", 51.5, rider="ann", to=dict(lat=51.51, lon=0), ignored_by=["cab"])
    for s in range(0, 3600, 5):
        if s % 10 == 0: say(s, "position", 51.501, driver="cab")
        say(s, "position", 51.502, driver="van")' | tmp/main replay --silence 10s

- *Right:* Ann gets the van after an offer or so. Rule 7 in NOTES.md says that no rider waits for
  good beside an idle car, and none of its three limits applies. Without `--silence`, or with
  `10001ms`, she waits 45 s by the nearest car and 48 s with the window.
- *Seen:* by the nearest car she waits 3,630 s, which is until the cab leaves the log. With the
  window she waits 111 s, so the line says that holding her **saved 3,519 s**, where it really cost
  3 s. With `--driver-weight 0` or `--candidates 1`, she waits the whole hour with the window too.
- *The worker too:* take the same places, `--silence 11s`, a cab that reports at 1.5 s and every
  12 s after, and a van that reports every second. Ann got eight offers of the cab, each ended by
  `driver_lapsed`, and the van at 99 s. Without `--silence` she got it at 18 s. With
  `--driver-weight 0` she had had only the cab, ten times, when the run was stopped at 2 minutes.

NOTES.md does let an offer that a lapse ended be made again, but not at the cost of rule 7. This was
only seen with a silence time shorter than the offer time.

**2. Ordinary lapses hold a large round open for up to a minute and a half.**
Take as many riders as cars, placed as in test/large.py. Each car reports every 5 s, evenly
staggered, and each report is lost with a chance of 10%. The riders all ask at 16 s. Run the worker
on demo/routing_service.py, with `--silence 12s --routing-rate 1000000 --routing-time 10s` (`30s` for
the larger).

| Riders, and cars | From the requests to the first offer | The same without `--silence` |
|-|-|-|
| 10,000 | 25 s and 31 s, in two runs | 4.5 s |
| 20,000 | 89 s, with 85 s of processor time | 9 s, with 4 s |

- *Right:* offers within seconds, as without `--silence`. About 0.2% of the cars lapse in a second.
  README.md says that a round waits at most twice `--routing-time` for its times, and that a larger
  one than the first takes under 3 s of processor time.
- *Seen:* nobody in the city gets an offer for that long, not even a rider who asks meanwhile, far
  away and beside a free car. The larger round then made 17,113 offers in place of 19,980, from
  pickup times over a minute old.
- It takes a big round with few spare cars. With 3,000 of each, or 10,000 riders and 11,000 cars,
  there was no delay to speak of.

### For the owner to decide

README.md or NOTES.md names each of these gaps. Each was tried, and could hurt someone.

- **A driver whose phone dies after accepting never lapses.** At over five times the silence time,
  the rider still had that pickup and no notice, with a free car nearby. Asking again was refused as
  `already_requested`. The ticket makes no exception for trips. This is NOTES.md's open question.
- **A driver who lapses and returns while a round waits for its times keeps their old time.** One
  signed on afresh 111 km away, far outside the radius, and was offered with `pickup_seconds` 14.
- **Rule 7's three limits are real.** The likeliest is one car whose place makes the service answer
  500. A rider beside it and a good car got no offer in 50 rounds.
- **Offer numbers begin again after a restart,** so a late `accept` of the old offer 1 confirms the
  new offer 1, for other people.
- **If nobody reads standard error, 1,000 lines of an unknown type stop all matching.** With
  `--silence 1s`, a driver who reported every 200 ms throughout then lapsed.
- **In a replay, signing off and on with a rider aboard frees the car at once.** It served a second
  rider 21 s into the log, during a 23-minute trip. Each history has its own trips, so any short
  break in a real log can do this, and make the fleet look larger.
- **A replay whose `--reply-time` isn't below `--offer-time` serves nobody,** with exit 0 and no
  warning.

### Also tried, with nothing found

- 4,000 random logs against a model written for this review, with lapses, sign-offs, cancels,
  declines, Unix times and the 180th meridian. All 11,565 histories that had no tied plans agreed.
- 30 s of random events in the worker, with slow and failing calls: nobody had two live offers, no
  declined pairing came back, and no steady driver lapsed.
- A 429, a signal, output that's unread or full, and the worker piped into itself.
- A byte-order mark, CRLF, bad UTF-8, odd names, repeated keys, deep nesting and a line cut short.
- The smallest and largest options, and a day's replay with windows from 1 ms to 24 h.
