// These tests run the real main's replay, with no routing service.
import server/scenarios { CommandResult, run_command, start_command }
import ./log_entries { cancel, entry, lines_of, offline, position, request }
import ./logs { Entry, Ride }
import ./main
import ./people { RiderId }
import ./places { Place }

with scenarios

fn in_seconds(ms: Int) -> Text { "{F64(ms) / 1000.0}s" }

// A history's line in short, such as "3s: wait 46s, 1 served, drove 42s, lost 2s, 1 worse". It
// loses nothing, since it leaves out only a figure that is 0, or the same as another that it gives.
fn in_short(line: Str) -> Text {
  report = json.try_decode<fates.Report>(line) else panic("it's a history's line")
  both = report.both
  var parts = List<Text>()
  if report.wait_ms is some(fates.Waits { mean, p90, max: longest }) {
    parts.push(
      if mean == longest and p90 == longest {
        "wait {in_seconds(longest)}"
      } else {
        "mean {in_seconds(mean)}, p90 {in_seconds(p90)}, max {in_seconds(longest)}"
      }
    )
  }

  parts.push("{report.served} served")
  if report.canceled != 0 { parts.push("{report.canceled} canceled") }
  if report.unserved != 0 { parts.push("{report.unserved} unserved") }
  if report.pickup_seconds != 0 { parts.push("drove {report.pickup_seconds}s") }
  if both.riders != report.served { parts.push("{both.riders} in both") }
  if both.ms_saved > 0 { parts.push("saved {in_seconds(both.ms_saved)}") }
  if both.ms_saved < 0 { parts.push("lost {in_seconds(-both.ms_saved)}") }
  if both.better != 0 { parts.push("{both.better} better") }
  if both.worse != 0 { parts.push("{both.worse} worse") }

  name: Text = if report.window_ms == 0 { "nearest" } else { in_seconds(report.window_ms) }
  "{name}: {parts.join(", ")}"
}

fn check_replay(options: Str, log: [Entry], expected: [Text]) {
  scenarios.run(main.main, autostart: false, () => {
    run = run_command("replay {options}", input: lines_of(log))
    expect run.exit_code == 0 and run.stderr == ""
    expect run.stdout.lines().map(line => in_short(line)) == expected
  })
}

// The other tests write and read through the program's own types, so they'd miss a renamed field.
// In the log, a long enough window swaps two riders' cars, and a short one only holds them.
test "the example in README.md, and an empty log, give exactly this text" {
  log: List<Text> = [
    `{"ms":0,"type":"position","driver":"cab","at":{"lat":51.512,"lon":0}}`,
    `{"ms":0,"type":"position","driver":"van","at":{"lat":51.507,"lon":0}}`,
    `{"ms":500,"type":"request","rider":"ann","at":{"lat":51.51,"lon":0},"to":{"lat":51.52,"lon":0}}`,
    `{"ms":1000,"type":"request","rider":"bo","at":{"lat":51.514,"lon":0},"to":{"lat":51.52,"lon":0}}`,
  ]
  histories: List<Text> = [
    `{"window_ms":0,"served":2,"canceled":0,"unserved":0,`
      + `"wait_ms":{"mean":64500,"p90":99000,"max":99000},"pickup_seconds":125,`
      + `"both":{"riders":2,"ms_saved":0,"better":0,"worse":0}}`,
    `{"window_ms":3000,"served":2,"canceled":0,"unserved":0,`
      + `"wait_ms":{"mean":39250,"p90":46500,"max":46500},"pickup_seconds":70,`
      + `"both":{"riders":2,"ms_saved":50500,"better":1,"worse":1}}`,
    `{"window_ms":600,"served":2,"canceled":0,"unserved":0,`
      + `"wait_ms":{"mean":64650,"p90":99200,"max":99200},"pickup_seconds":125,`
      + `"both":{"riders":2,"ms_saved":-300,"better":0,"worse":2}}`,
  ]
  nothing = `"served":0,"canceled":0,"unserved":0,"wait_ms":null,"pickup_seconds":0,`
    + `"both":{"riders":0,"ms_saved":0,"better":0,"worse":0}}`
  scenarios.run(main.main, autostart: false, () => {
    expect run_command("replay --windows 3s,600ms", input: log.join("\n") + "\n")
      == CommandResult { exit_code: 0, stdout: histories.join("\n") + "\n" }
    expect run_command("replay").stdout
      == "\{\"window_ms\":0,{nothing}\n\{\"window_ms\":3000,{nothing}\n"
  })
}

test "drivers decline and ignore offers, and a rider whom all turn down is unserved" {
  check_replay(
    "--windows 5s --reply-time 1s --offer-time 10s",
    [
      position(0, "cab", 1),
      position(0, "van", 2),
      position(0, "bus", 3),
      request(1000, "ann", 0, 10, declined_by: ["cab"], ignored_by: ["cab", "van"]),
      request(400_000, "bo", 0, 10, declined_by: ["cab", "bus"], ignored_by: ["van"]),
    ],
    [
      "nearest: wait 54s, 1 served, 1 unserved, drove 42s",
      "5s: wait 62s, 1 served, 1 unserved, drove 42s, lost 8s, 1 worse",
    ],
  )
}

test "the same cancel is after boarding in one history, and before it in another" {
  check_replay(
    "",
    [
      position(0, "cab", 1),
      request(1000, "ann", 0, 10),
      cancel(17_000, "ann"),
      cancel(17_000, "nobody"),
      request(300_000, "bo", 3, 10),
    ],
    [
      "nearest: mean 57.5s, p90 99s, max 99s, 2 served, drove 111s",
      "3s: wait 30s, 1 served, 1 canceled, drove 28s, saved 69s, 1 better",
    ],
  )
}

test "drivers sign off before and after boarding, and on again" {
  check_replay(
    "--windows 4s --speed 10",
    [
      position(0, "cab", 1),
      position(0, "van", 5),
      request(0, "ann", 0, 20),
      offline(8000, "cab"),
      offline(100_000, "van"),
      position(120_000, "van", -10),
      request(130_000, "bo", -9, 0),
      request(270_000, "cy", 2, 0),
    ],
    [
      "nearest: mean 338s, p90 482s, max 482s, 3 served, drove 400s",
      "4s: mean 338s, p90 482s, max 482s, 3 served, drove 400s",
    ],
  )
}

// Rider n is n blocks from a car that nobody else can reach.
test "a log in Unix time is played, with a rider who waits out of reach for a day" {
  (start, day) = (1_800_000_000_000, 86_400_000)
  numbers = List.filled_by(10, at => at + 1)
  cars = numbers.map(n => position(start, "d{n}", 1000 * n + n))
  riders = numbers.map(n => request(start + 1000 * n, "r{n}", 1000 * n, 1000 * n + 10))
  check_replay(
    "--windows 10s",
    cars + [request(start + 100, "far", 30_000, 30_010)] + riders + [cancel(start + day, "far")],
    [
      "nearest: mean 78.4s, p90 127s, max 141s, 10 served, 1 canceled, drove 764s",
      "10s: mean 82.9s, p90 128s, max 141s, 10 served, 1 canceled, drove 764s, lost 45s, 9 worse",
    ],
  )
}

test "with nobody served, there are no waits" {
  check_replay(
    "",
    [request(0, "ann", 0, 10), position(5000, "cab", 50)],
    ["nearest: 0 served, 1 unserved", "3s: 0 served, 1 unserved"],
  )
}

test "of two equally near cars, one that has signed off and on again comes second" {
  check_replay(
    "--candidates 1",
    [
      position(0, "van", 1),
      position(0, "cab", -1),
      offline(500, "van"),
      position(500, "van", 1),
      request(1000, "ann", 0, 100),
      request(30_000, "bo", 3, 10),
    ],
    [
      "nearest: mean 23s, p90 30s, max 30s, 2 served, drove 42s",
      "3s: mean 24s, p90 30s, max 30s, 2 served, drove 42s, lost 2s, 1 worse",
    ],
  )
}

// The cab is 556 m from Bo, and 478 m from Cy. Ann's cancel frees it where it started.
test "--radius keeps a car from a rider who is just beyond it" {
  cy = Ride {
    rider: RiderId("cy"),
    at: Place { lat: 51.5083, lon: 0.0 },
    to: Place { lat: 51.6, lon: 0.0 },
  }

  check_replay(
    "--radius 500",
    [
      position(0, "cab", 4),
      request(0, "ann", 0, 10),
      request(1000, "bo", -1, 10),
      entry(2000, :request(cy)),
      cancel(40_000, "ann"),
    ],
    [
      "nearest: wait 100s, 1 served, 1 canceled, 1 unserved, drove 60s",
      "3s: wait 102s, 1 served, 1 canceled, 1 unserved, drove 60s, lost 2s, 1 worse",
    ],
  )
}

// ## Weights

test "a round prefers a near newcomer to a far rider with little weight" {
  check_replay(
    "--rider-weight 5",
    [
      position(0, "cab", 0),
      request(0, "ann", 1, 10),
      request(10_000, "bo", 30, 40),
      position(20_000, "cab", 30),
      request(140_000, "cy", 11, 20),
    ],
    [
      "nearest: mean 417.333s, p90 825s, max 825s, 3 served, drove 695s",
      "3s: mean 151.666s, p90 416s, max 416s, 3 served, drove 167s, saved 797s, 1 better, 2 worse",
    ],
  )
}

test "a round prefers a farther car that was passed over, and the nearest car ignores its weight" {
  check_replay(
    "--driver-weight 20",
    [
      position(0, "cab", 1),
      position(0, "van", 2),
      request(0, "ann", 0, 1),
      request(60_000, "bo", 0, 10),
    ],
    [
      "nearest: wait 16s, 2 served, drove 28s",
      "3s: mean 24.5s, p90 30s, max 30s, 2 served, drove 42s, lost 17s, 2 worse",
    ],
  )
}

test "a shorter window ages riders faster, so it serves them more nearly in order" {
  blocks = [19, 7, 23, 3, 17, 11, 1, 13, 29, 5, 2, 31]
  riders = List.filled_by(blocks.size, n => request(4000 * n + 1, "r{n}", blocks[n], 0))
  check_replay("--windows 1s,10s --rider-weight 10", riders + [position(50_000, "cab", 0)], [
    "nearest: mean 2198.999s, p90 3617.999s, max 4074.999s, 12 served, drove 2238s",
    "1s: mean 1710.165s, p90 3250.999s, max 4074.999s, 12 served, drove 2238s, saved 5866s, 7 better, 4 worse",
    "10s: mean 1356.499s, p90 3282.999s, max 4108.999s, 12 served, drove 2238s, saved 10110s, 8 better, 4 worse",
  ])
}

// ## Silence

test "a silent car isn't sent" {
  check_replay(
    "--silence 2m",
    [
      position(0, "cab", 1),
      position(0, "van", 3),
      position(100_000, "van", 3),
      request(130_000, "ann", 0, 1),
    ],
    [
      "nearest: wait 44s, 1 served, drove 42s",
      "3s: wait 46s, 1 served, drove 42s, lost 2s, 1 worse",
    ],
  )
}

test "without --silence, a silent car is still sent" {
  check_replay(
    "",
    [
      position(0, "cab", 1),
      position(0, "van", 3),
      position(100_000, "van", 3),
      request(130_000, "ann", 0, 1),
    ],
    [
      "nearest: wait 16s, 1 served, drove 14s",
      "3s: wait 18s, 1 served, drove 14s, lost 2s, 1 worse",
    ],
  )
}

test "a position just in time breaks a silence, and doesn't move the car" {
  check_replay(
    "--silence 1m",
    [position(0, "cab", 1), position(59_999, "cab", 2), request(61_000, "ann", 0, 1)],
    [
      "nearest: wait 16s, 1 served, drove 14s",
      "3s: wait 18s, 1 served, drove 14s, lost 2s, 1 worse",
    ],
  )
}

test "a position at the very moment of a lapse signs the car on afresh" {
  check_replay(
    "--silence 1m",
    [position(0, "cab", 1), position(60_000, "cab", 2), request(61_000, "ann", 0, 1)],
    [
      "nearest: wait 30s, 1 served, drove 28s",
      "3s: wait 32s, 1 served, drove 28s, lost 2s, 1 worse",
    ],
  )
}

test "a lapse frees the rider whose offer its driver was ignoring" {
  check_replay(
    "--silence 1m",
    [
      position(0, "cab", 1),
      position(50_000, "van", 2),
      request(56_000, "ann", 0, 1, ignored_by: ["cab"]),
    ],
    ["nearest: wait 34s, 1 served, drove 28s", "3s: wait 34s, 1 served, drove 28s"],
  )
}

test "drivers go on lapsing after the log's end" {
  check_replay(
    "--silence 1m --windows 10s,1m",
    [position(0, "cab", 1), request(1000, "ann", 0, 1)],
    [
      "nearest: wait 16s, 1 served, drove 14s",
      "10s: wait 25s, 1 served, drove 14s, lost 9s, 1 worse",
      "60s: 0 served, 1 unserved",
    ],
  )
}

test "a driver who has lapsed can't sign off, and comes back at their next position" {
  check_replay(
    "--silence 1m",
    [
      position(0, "cab", 1),
      request(70_000, "ann", 0, 1),
      offline(80_000, "cab"),
      position(100_000, "cab", 2),
    ],
    [
      "nearest: wait 60s, 1 served, drove 28s",
      "3s: wait 62s, 1 served, drove 28s, lost 2s, 1 worse",
    ],
  )
}

test "a position just before a silent car's dropoff keeps it from lapsing, and doesn't move it" {
  check_replay(
    "--silence 10s",
    [
      position(0, "cab", 1),
      request(0, "ann", 0, 10),
      request(20_000, "bo", 11, 20),
      position(154_999, "cab", 30),
    ],
    [
      "nearest: mean 83.5s, p90 151s, max 151s, 2 served, drove 28s",
      "3s: mean 87s, p90 155s, max 155s, 2 served, drove 28s, lost 7s, 2 worse",
    ],
  )
}

// ## Drivers who leave and come back

test "a driver who keeps signing off and on gets two offers, and then the rider gets another car" {
  check_replay(
    "",
    [
      request(0, "ann", 0, 10, ignored_by: ["cab"]),
      position(0, "van", 2),
      position(0, "cab", 1),
      offline(10_000, "cab"),
      position(10_000, "cab", 1),
      offline(20_000, "cab"),
      position(20_000, "cab", 1),
      offline(30_000, "cab"),
      position(30_000, "cab", 1),
      offline(40_000, "cab"),
      position(40_000, "cab", 1),
    ],
    [
      "nearest: wait 50s, 1 served, drove 28s",
      "3s: wait 51s, 1 served, drove 28s, lost 1s, 1 worse",
    ],
  )
}

test "a driver who keeps lapsing gets two offers, and then the rider gets another car" {
  check_replay(
    "--silence 10s",
    [
      request(0, "ann", 0, 10, ignored_by: ["cab"]),
      position(0, "cab", 1),
      position(0, "van", 2),
      position(5000, "van", 2),
      position(10_000, "cab", 1),
      position(10_000, "van", 2),
      position(15_000, "van", 2),
      position(20_000, "cab", 1),
      position(20_000, "van", 2),
      position(25_000, "van", 2),
      position(30_000, "cab", 1),
      position(30_000, "van", 2),
      position(35_000, "van", 2),
      position(40_000, "cab", 1),
      position(40_000, "van", 2),
      position(45_000, "van", 2),
    ],
    [
      "nearest: wait 50s, 1 served, drove 28s",
      "3s: wait 51s, 1 served, drove 28s, lost 1s, 1 worse",
    ],
  )
}

test "each driver who leaves a request is counted separately" {
  check_replay(
    "",
    [
      position(0, "cab", 1),
      request(0, "ann", 0, 10),
      offline(7000, "cab"),
      position(8000, "van", 2),
      offline(13_000, "van"),
      position(20_000, "van", 2),
    ],
    [
      "nearest: wait 50s, 1 served, drove 28s",
      "3s: wait 51s, 1 served, drove 28s, lost 1s, 1 worse",
    ],
  )
}

test "a lapse and a sign-off count together, and only for that request" {
  check_replay(
    "--silence 20s",
    [
      position(0, "cab", 1),
      request(19_000, "ann", 0, 10),
      position(25_000, "cab", 1),
      offline(32_000, "cab"),
      position(33_000, "cab", 1),
      request(40_000, "bo", 3, 10),
      offline(46_000, "cab"),
      position(47_000, "cab", 1),
    ],
    [
      "nearest: wait 37s, 1 served, 1 unserved, drove 28s",
      "3s: wait 38s, 1 served, 1 unserved, drove 28s, lost 1s, 1 worse",
    ],
  )
}

test "a decline that comes after its driver has signed off and on still bars the pairing" {
  check_replay(
    "--reply-time 5s",
    [
      position(0, "cab", 1),
      position(0, "van", 2),
      request(0, "ann", 0, 10, declined_by: ["cab"]),
      offline(4000, "cab"),
      position(4000, "cab", 1),
    ],
    [
      "nearest: wait 38s, 1 served, drove 28s",
      "3s: wait 42s, 1 served, drove 28s, lost 4s, 1 worse",
    ],
  )
}

// ## Signing off with a rider aboard

test "a car that signs off and on with a rider aboard finishes that trip first" {
  check_replay(
    "",
    [
      position(0, "cab", 0),
      request(0, "ann", 0, 10),
      offline(10_000, "cab"),
      position(11_000, "cab", 0),
      request(12_000, "bo", 0, 10),
    ],
    [
      "nearest: mean 136s, p90 270s, max 270s, 2 served, drove 139s",
      "3s: mean 139s, p90 273s, max 273s, 2 served, drove 139s, lost 6s, 2 worse",
    ],
  )
}

test "a further sign-off during the trip counts anew, and takes the car away at the dropoff" {
  check_replay(
    "",
    [
      position(0, "cab", 0),
      request(0, "ann", 0, 10),
      offline(10_000, "cab"),
      position(11_000, "cab", 0),
      request(12_000, "bo", 0, 10),
      offline(20_000, "cab"),
    ],
    [
      "nearest: wait 2s, 1 served, 1 unserved",
      "3s: wait 5s, 1 served, 1 unserved, lost 3s, 1 worse",
    ],
  )
}

test "a position in the dropoff's own millisecond signs the car on afresh" {
  check_replay(
    "",
    [
      position(0, "cab", 0),
      request(0, "ann", 0, 10),
      offline(10_000, "cab"),
      request(12_000, "bo", 0, 10),
      position(141_000, "cab", 1),
    ],
    [
      "nearest: mean 73.5s, p90 145s, max 145s, 2 served, drove 14s",
      "3s: mean 139s, p90 273s, max 273s, 2 served, drove 139s, lost 131s, 2 worse",
    ],
  )
}

// ## Refusals and options

test "the first bad line is reported by its number, with no output" {
  bad: Text = each(
    lines_of([request(1999, "bo", 2, 10)]),
    lines_of([request(2000, "ann", 2, 10)]),
    `{"ms":2000,"type":"accept","offer":1}` + "\n",
    "nonsense\n",
  )
  first: Text = each("\n", lines_of([position(0, "cab", 0)]))
  scenarios.run(main.main, autostart: false, () => {
    run = run_command(
      "replay",
      input: first + lines_of([request(2000, "ann", 1, 10)]) + bad + "x\n",
    )
    expect run.exit_code == 1 and run.stdout == ""
    expect run.stderr.lines() is [report] and report.starts_with("ride-rounds: line 3: ")
  })
}

test "a bad option is named, and ends it with 2" {
  (words, named) = each(
    ("replay --windows 0s", "--windows"),
    ("replay --windows 1s,", "--windows"),
    ("replay --windows 1s,3", "--windows"),
    ("replay --windows=", "--windows"),
    ("replay --speed 0", "--speed"),
    ("replay --speed 1.5", "--speed"),
    ("replay --reply-time 999us", "--reply-time"),
    ("replay --silence 0s", "--silence"),
    ("replay --candidates 0", "--candidates"),
    ("replay --window 3s", "--window"),
    ("replay --window 10s", "--windows"),
    ("--window=3s replay", "--window"),
    ("replay --routing-rate 5", "routing"),
    ("--windows 3s", "--windows"),
  )
  scenarios.run(main.main, autostart: false, () => {
    run = run_command(words)
    expect run.exit_code == 2 and run.stdout == "" and run.stderr.contains(named)
  })
}

test "an empty log has a line for each window, in the order given" {
  (windows, names) = each(
    ("1m,1ms,1m,2500us", "nearest 60s 0.001s 60s 0.002s"),
    ("1m,2500us,1m", "nearest 60s 0.002s 60s"),
  )
  check_replay("--windows {windows}", [], names.words().map(name => "{name}: 0 served"))
}

// The cab is 111 m away, and the first round is at 3 s.
test "the worker's options apply, and a fraction of a millisecond is dropped" {
  (options, told) = each(
    ("", `"max":19000`),
    ("--radius 111", `"unserved":1`),
    ("--offer-time 2s", `"unserved":1`),
    ("--offer-time 2000500us", `"unserved":1`),
    ("--reply-time 1500us", `"max":17001`),
    ("--silence 5s", `"max":19000`),
    ("--silence 4999500us", `"unserved":1`),
  )
  log = lines_of([position(0, "cab", 1), request(0, "ann", 0, 10)])
  scenarios.run(main.main, autostart: false, () => {
    expect run_command("replay {options}", input: log).stdout.lines()[1].contains(told)
  })
}

test "if nobody reads a replay's output, it ends with 3" {
  scenarios.run(main.main, autostart: false, () => {
    process = start_command("replay")
    process.close_output()
    process.close_input()
    expect process.wait_for_exit(5s) == 3
  })
}

test "a log that spans more time than the clock holds ends it with 1" {
  log = lines_of([position(0, "cab", 0), request(Int.max_value(), "ann", 0, 10)])
  scenarios.run(main.main, autostart: false, () => {
    run = run_command("replay", input: log)
    expect run.exit_code == 1 and run.stdout == "" and run.stderr.contains("too many years")
  })
}
