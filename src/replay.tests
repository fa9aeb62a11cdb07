// These tests run the real main's replay, with no routing service.
import server/scenarios { CommandResult, run_command, start_command }
import ./log_entries { cancel, lines_of, offline, position, request }
import ./logs { Entry }
import ./main

with scenarios

fn lines(each_line: [Text]) -> Text { each_line.map(line => "{line}\n").join("") }

fn check_replay(options: Str, log: [Entry], expected: [Text]) {
  scenarios.run(main.main, autostart: false, () => {
    expect run_command("replay {options}", input: lines_of(log))
      == CommandResult { exit_code: 0, stdout: lines(expected) }
  })
}

test "a long enough window swaps two riders' cars, and a short one only holds them" {
  check_replay(
    "--windows 3s,600ms",
    [
      position(0, "cab", 12),
      position(0, "van", 7),
      request(500, "ann", 10, 20),
      request(1000, "bo", 14, 20),
    ],
    [
      `{"window_ms":0,"served":2,"canceled":0,"unserved":0,`
        + `"wait_ms":{"mean":64500,"p90":99000,"max":99000},"pickup_seconds":125,`
        + `"both":{"riders":2,"ms_saved":0,"better":0,"worse":0}}`,
      `{"window_ms":3000,"served":2,"canceled":0,"unserved":0,`
        + `"wait_ms":{"mean":39250,"p90":46500,"max":46500},"pickup_seconds":70,`
        + `"both":{"riders":2,"ms_saved":50500,"better":1,"worse":1}}`,
      `{"window_ms":600,"served":2,"canceled":0,"unserved":0,`
        + `"wait_ms":{"mean":64650,"p90":99200,"max":99200},"pickup_seconds":125,`
        + `"both":{"riders":2,"ms_saved":-300,"better":0,"worse":2}}`,
    ],
  )
}

test "a round prefers a near newcomer to a far rider with little weight" {
  check_replay(
    "--rider-weight 5",
    [
      position(0, "cab", 0),
      request(0, "ann", 1, 10),
      request(10_000, "bo", 30, 40),
      position(20_000, "cab", 30),
      request(140_000, "cy", 11, 20),
    ],
    [
      `{"window_ms":0,"served":3,"canceled":0,"unserved":0,`
        + `"wait_ms":{"mean":417333,"p90":825000,"max":825000},"pickup_seconds":695,`
        + `"both":{"riders":3,"ms_saved":0,"better":0,"worse":0}}`,
      `{"window_ms":3000,"served":3,"canceled":0,"unserved":0,`
        + `"wait_ms":{"mean":151666,"p90":416000,"max":416000},"pickup_seconds":167,`
        + `"both":{"riders":3,"ms_saved":797000,"better":1,"worse":2}}`,
    ],
  )
}

test "drivers decline and ignore offers, and a rider whom all turn down is unserved" {
  check_replay(
    "--windows 5s --reply-time 1s --offer-time 10s",
    [
      position(0, "cab", 1),
      position(0, "van", 2),
      position(0, "bus", 3),
      request(1000, "ann", 0, 10, declined_by: ["cab"], ignored_by: ["cab", "van"]),
      request(400_000, "bo", 0, 10, declined_by: ["cab", "bus"], ignored_by: ["van"]),
    ],
    [
      `{"window_ms":0,"served":1,"canceled":0,"unserved":1,`
        + `"wait_ms":{"mean":54000,"p90":54000,"max":54000},"pickup_seconds":42,`
        + `"both":{"riders":1,"ms_saved":0,"better":0,"worse":0}}`,
      `{"window_ms":5000,"served":1,"canceled":0,"unserved":1,`
        + `"wait_ms":{"mean":62000,"p90":62000,"max":62000},"pickup_seconds":42,`
        + `"both":{"riders":1,"ms_saved":-8000,"better":0,"worse":1}}`,
    ],
  )
}

test "the same cancel is after boarding in one history, and before it in another" {
  check_replay(
    "",
    [
      position(0, "cab", 1),
      request(1000, "ann", 0, 10),
      cancel(17_000, "ann"),
      cancel(17_000, "nobody"),
      request(300_000, "bo", 3, 10),
    ],
    [
      `{"window_ms":0,"served":2,"canceled":0,"unserved":0,`
        + `"wait_ms":{"mean":57500,"p90":99000,"max":99000},"pickup_seconds":111,`
        + `"both":{"riders":2,"ms_saved":0,"better":0,"worse":0}}`,
      `{"window_ms":3000,"served":1,"canceled":1,"unserved":0,`
        + `"wait_ms":{"mean":30000,"p90":30000,"max":30000},"pickup_seconds":28,`
        + `"both":{"riders":1,"ms_saved":69000,"better":1,"worse":0}}`,
    ],
  )
}

test "drivers sign off before and after boarding, and on again" {
  check_replay(
    "--windows 4s --speed 10",
    [
      position(0, "cab", 1),
      position(0, "van", 5),
      request(0, "ann", 0, 20),
      offline(8000, "cab"),
      offline(100_000, "van"),
      position(120_000, "van", -10),
      request(130_000, "bo", -9, 0),
      request(270_000, "cy", 2, 0),
    ],
    [
      `{"window_ms":0,"served":3,"canceled":0,"unserved":0,`
        + `"wait_ms":{"mean":338000,"p90":482000,"max":482000},"pickup_seconds":400,`
        + `"both":{"riders":3,"ms_saved":0,"better":0,"worse":0}}`,
      `{"window_ms":4000,"served":3,"canceled":0,"unserved":0,`
        + `"wait_ms":{"mean":338000,"p90":482000,"max":482000},"pickup_seconds":400,`
        + `"both":{"riders":3,"ms_saved":0,"better":0,"worse":0}}`,
    ],
  )
}

// Rider n is n blocks from a car that nobody else can reach.
test "a log in Unix time is played, with a rider who waits out of reach for a day" {
  (start, day) = (1_800_000_000_000, 86_400_000)
  numbers = List.filled_by(10, at => at + 1)
  cars = numbers.map(n => position(start, "d{n}", 1000 * n + n))
  riders = numbers.map(n => request(start + 1000 * n, "r{n}", 1000 * n, 1000 * n + 10))
  check_replay(
    "--windows 10s",
    cars + [request(start + 100, "far", 30_000, 30_010)] + riders + [cancel(start + day, "far")],
    [
      `{"window_ms":0,"served":10,"canceled":1,"unserved":0,`
        + `"wait_ms":{"mean":78400,"p90":127000,"max":141000},"pickup_seconds":764,`
        + `"both":{"riders":10,"ms_saved":0,"better":0,"worse":0}}`,
      `{"window_ms":10000,"served":10,"canceled":1,"unserved":0,`
        + `"wait_ms":{"mean":82900,"p90":128000,"max":141000},"pickup_seconds":764,`
        + `"both":{"riders":10,"ms_saved":-45000,"better":0,"worse":9}}`,
    ],
  )
}

test "with nobody served, there are no waits" {
  check_replay(
    "",
    [request(0, "ann", 0, 10), position(5000, "cab", 50)],
    [
      `{"window_ms":0,"served":0,"canceled":0,"unserved":1,`
        + `"wait_ms":null,"pickup_seconds":0,`
        + `"both":{"riders":0,"ms_saved":0,"better":0,"worse":0}}`,
      `{"window_ms":3000,"served":0,"canceled":0,"unserved":1,`
        + `"wait_ms":null,"pickup_seconds":0,`
        + `"both":{"riders":0,"ms_saved":0,"better":0,"worse":0}}`,
    ],
  )
}

// ## Silence

test "a silent car isn't sent" {
  check_replay(
    "--silence 2m",
    [
      position(0, "cab", 1),
      position(0, "van", 3),
      position(100_000, "van", 3),
      request(130_000, "ann", 0, 1),
    ],
    [
      `{"window_ms":0,"served":1,"canceled":0,"unserved":0,`
        + `"wait_ms":{"mean":44000,"p90":44000,"max":44000},"pickup_seconds":42,`
        + `"both":{"riders":1,"ms_saved":0,"better":0,"worse":0}}`,
      `{"window_ms":3000,"served":1,"canceled":0,"unserved":0,`
        + `"wait_ms":{"mean":46000,"p90":46000,"max":46000},"pickup_seconds":42,`
        + `"both":{"riders":1,"ms_saved":-2000,"better":0,"worse":1}}`,
    ],
  )
}

test "without --silence, a silent car is still sent" {
  check_replay(
    "",
    [
      position(0, "cab", 1),
      position(0, "van", 3),
      position(100_000, "van", 3),
      request(130_000, "ann", 0, 1),
    ],
    [
      `{"window_ms":0,"served":1,"canceled":0,"unserved":0,`
        + `"wait_ms":{"mean":16000,"p90":16000,"max":16000},"pickup_seconds":14,`
        + `"both":{"riders":1,"ms_saved":0,"better":0,"worse":0}}`,
      `{"window_ms":3000,"served":1,"canceled":0,"unserved":0,`
        + `"wait_ms":{"mean":18000,"p90":18000,"max":18000},"pickup_seconds":14,`
        + `"both":{"riders":1,"ms_saved":-2000,"better":0,"worse":1}}`,
    ],
  )
}

test "a position just in time breaks a silence, and doesn't move the car" {
  check_replay(
    "--silence 1m",
    [position(0, "cab", 1), position(59_999, "cab", 2), request(61_000, "ann", 0, 1)],
    [
      `{"window_ms":0,"served":1,"canceled":0,"unserved":0,`
        + `"wait_ms":{"mean":16000,"p90":16000,"max":16000},"pickup_seconds":14,`
        + `"both":{"riders":1,"ms_saved":0,"better":0,"worse":0}}`,
      `{"window_ms":3000,"served":1,"canceled":0,"unserved":0,`
        + `"wait_ms":{"mean":18000,"p90":18000,"max":18000},"pickup_seconds":14,`
        + `"both":{"riders":1,"ms_saved":-2000,"better":0,"worse":1}}`,
    ],
  )
}

test "a position at the very moment of a lapse signs the car on afresh" {
  check_replay(
    "--silence 1m",
    [position(0, "cab", 1), position(60_000, "cab", 2), request(61_000, "ann", 0, 1)],
    [
      `{"window_ms":0,"served":1,"canceled":0,"unserved":0,`
        + `"wait_ms":{"mean":30000,"p90":30000,"max":30000},"pickup_seconds":28,`
        + `"both":{"riders":1,"ms_saved":0,"better":0,"worse":0}}`,
      `{"window_ms":3000,"served":1,"canceled":0,"unserved":0,`
        + `"wait_ms":{"mean":32000,"p90":32000,"max":32000},"pickup_seconds":28,`
        + `"both":{"riders":1,"ms_saved":-2000,"better":0,"worse":1}}`,
    ],
  )
}

test "a lapse frees the rider whose offer its driver was ignoring" {
  check_replay(
    "--silence 1m",
    [
      position(0, "cab", 1),
      position(50_000, "van", 2),
      request(56_000, "ann", 0, 1, ignored_by: ["cab"]),
    ],
    [
      `{"window_ms":0,"served":1,"canceled":0,"unserved":0,`
        + `"wait_ms":{"mean":34000,"p90":34000,"max":34000},"pickup_seconds":28,`
        + `"both":{"riders":1,"ms_saved":0,"better":0,"worse":0}}`,
      `{"window_ms":3000,"served":1,"canceled":0,"unserved":0,`
        + `"wait_ms":{"mean":34000,"p90":34000,"max":34000},"pickup_seconds":28,`
        + `"both":{"riders":1,"ms_saved":0,"better":0,"worse":0}}`,
    ],
  )
}

test "drivers go on lapsing after the log's end" {
  check_replay(
    "--silence 1m --windows 10s,1m",
    [position(0, "cab", 1), request(1000, "ann", 0, 1)],
    [
      `{"window_ms":0,"served":1,"canceled":0,"unserved":0,`
        + `"wait_ms":{"mean":16000,"p90":16000,"max":16000},"pickup_seconds":14,`
        + `"both":{"riders":1,"ms_saved":0,"better":0,"worse":0}}`,
      `{"window_ms":10000,"served":1,"canceled":0,"unserved":0,`
        + `"wait_ms":{"mean":25000,"p90":25000,"max":25000},"pickup_seconds":14,`
        + `"both":{"riders":1,"ms_saved":-9000,"better":0,"worse":1}}`,
      `{"window_ms":60000,"served":0,"canceled":0,"unserved":1,`
        + `"wait_ms":null,"pickup_seconds":0,`
        + `"both":{"riders":0,"ms_saved":0,"better":0,"worse":0}}`,
    ],
  )
}

test "a driver who has lapsed can't sign off, and comes back at their next position" {
  check_replay(
    "--silence 1m",
    [
      position(0, "cab", 1),
      request(70_000, "ann", 0, 1),
      offline(80_000, "cab"),
      position(100_000, "cab", 2),
    ],
    [
      `{"window_ms":0,"served":1,"canceled":0,"unserved":0,`
        + `"wait_ms":{"mean":60000,"p90":60000,"max":60000},"pickup_seconds":28,`
        + `"both":{"riders":1,"ms_saved":0,"better":0,"worse":0}}`,
      `{"window_ms":3000,"served":1,"canceled":0,"unserved":0,`
        + `"wait_ms":{"mean":62000,"p90":62000,"max":62000},"pickup_seconds":28,`
        + `"both":{"riders":1,"ms_saved":-2000,"better":0,"worse":1}}`,
    ],
  )
}

// ## Drivers who leave and come back

test "a driver who keeps signing off and on gets two offers, and then the rider gets another car" {
  check_replay(
    "",
    [
      request(0, "ann", 0, 10, ignored_by: ["cab"]),
      position(0, "van", 2),
      position(0, "cab", 1),
      offline(10_000, "cab"),
      position(10_000, "cab", 1),
      offline(20_000, "cab"),
      position(20_000, "cab", 1),
      offline(30_000, "cab"),
      position(30_000, "cab", 1),
      offline(40_000, "cab"),
      position(40_000, "cab", 1),
    ],
    [
      `{"window_ms":0,"served":1,"canceled":0,"unserved":0,`
        + `"wait_ms":{"mean":50000,"p90":50000,"max":50000},"pickup_seconds":28,`
        + `"both":{"riders":1,"ms_saved":0,"better":0,"worse":0}}`,
      `{"window_ms":3000,"served":1,"canceled":0,"unserved":0,`
        + `"wait_ms":{"mean":51000,"p90":51000,"max":51000},"pickup_seconds":28,`
        + `"both":{"riders":1,"ms_saved":-1000,"better":0,"worse":1}}`,
    ],
  )
}

test "a driver who keeps lapsing gets two offers, and then the rider gets another car" {
  check_replay(
    "--silence 10s",
    [
      request(0, "ann", 0, 10, ignored_by: ["cab"]),
      position(0, "cab", 1),
      position(0, "van", 2),
      position(5000, "van", 2),
      position(10_000, "cab", 1),
      position(10_000, "van", 2),
      position(15_000, "van", 2),
      position(20_000, "cab", 1),
      position(20_000, "van", 2),
      position(25_000, "van", 2),
      position(30_000, "cab", 1),
      position(30_000, "van", 2),
      position(35_000, "van", 2),
      position(40_000, "cab", 1),
      position(40_000, "van", 2),
      position(45_000, "van", 2),
    ],
    [
      `{"window_ms":0,"served":1,"canceled":0,"unserved":0,`
        + `"wait_ms":{"mean":50000,"p90":50000,"max":50000},"pickup_seconds":28,`
        + `"both":{"riders":1,"ms_saved":0,"better":0,"worse":0}}`,
      `{"window_ms":3000,"served":1,"canceled":0,"unserved":0,`
        + `"wait_ms":{"mean":51000,"p90":51000,"max":51000},"pickup_seconds":28,`
        + `"both":{"riders":1,"ms_saved":-1000,"better":0,"worse":1}}`,
    ],
  )
}

test "each driver who leaves a request is counted separately" {
  check_replay(
    "",
    [
      position(0, "cab", 1),
      request(0, "ann", 0, 10),
      offline(7000, "cab"),
      position(8000, "van", 2),
      offline(13_000, "van"),
      position(20_000, "van", 2),
    ],
    [
      `{"window_ms":0,"served":1,"canceled":0,"unserved":0,`
        + `"wait_ms":{"mean":50000,"p90":50000,"max":50000},"pickup_seconds":28,`
        + `"both":{"riders":1,"ms_saved":0,"better":0,"worse":0}}`,
      `{"window_ms":3000,"served":1,"canceled":0,"unserved":0,`
        + `"wait_ms":{"mean":51000,"p90":51000,"max":51000},"pickup_seconds":28,`
        + `"both":{"riders":1,"ms_saved":-1000,"better":0,"worse":1}}`,
    ],
  )
}

test "a lapse and a sign-off count together, and only for that request" {
  check_replay(
    "--silence 20s",
    [
      position(0, "cab", 1),
      request(19_000, "ann", 0, 10),
      position(25_000, "cab", 1),
      offline(32_000, "cab"),
      position(33_000, "cab", 1),
      request(40_000, "bo", 3, 10),
      offline(46_000, "cab"),
      position(47_000, "cab", 1),
    ],
    [
      `{"window_ms":0,"served":1,"canceled":0,"unserved":1,`
        + `"wait_ms":{"mean":37000,"p90":37000,"max":37000},"pickup_seconds":28,`
        + `"both":{"riders":1,"ms_saved":0,"better":0,"worse":0}}`,
      `{"window_ms":3000,"served":1,"canceled":0,"unserved":1,`
        + `"wait_ms":{"mean":38000,"p90":38000,"max":38000},"pickup_seconds":28,`
        + `"both":{"riders":1,"ms_saved":-1000,"better":0,"worse":1}}`,
    ],
  )
}

// ## Signing off with a rider aboard

test "a car that signs off and on with a rider aboard finishes that trip first" {
  check_replay(
    "",
    [
      position(0, "cab", 0),
      request(0, "ann", 0, 10),
      offline(10_000, "cab"),
      position(11_000, "cab", 0),
      request(12_000, "bo", 0, 10),
    ],
    [
      `{"window_ms":0,"served":2,"canceled":0,"unserved":0,`
        + `"wait_ms":{"mean":136000,"p90":270000,"max":270000},"pickup_seconds":139,`
        + `"both":{"riders":2,"ms_saved":0,"better":0,"worse":0}}`,
      `{"window_ms":3000,"served":2,"canceled":0,"unserved":0,`
        + `"wait_ms":{"mean":139000,"p90":273000,"max":273000},"pickup_seconds":139,`
        + `"both":{"riders":2,"ms_saved":-6000,"better":0,"worse":2}}`,
    ],
  )
}

test "a further sign-off during the trip counts anew, and takes the car away at the dropoff" {
  check_replay(
    "",
    [
      position(0, "cab", 0),
      request(0, "ann", 0, 10),
      offline(10_000, "cab"),
      position(11_000, "cab", 0),
      request(12_000, "bo", 0, 10),
      offline(20_000, "cab"),
    ],
    [
      `{"window_ms":0,"served":1,"canceled":0,"unserved":1,`
        + `"wait_ms":{"mean":2000,"p90":2000,"max":2000},"pickup_seconds":0,`
        + `"both":{"riders":1,"ms_saved":0,"better":0,"worse":0}}`,
      `{"window_ms":3000,"served":1,"canceled":0,"unserved":1,`
        + `"wait_ms":{"mean":5000,"p90":5000,"max":5000},"pickup_seconds":0,`
        + `"both":{"riders":1,"ms_saved":-3000,"better":0,"worse":1}}`,
    ],
  )
}

test "a position in the dropoff's own millisecond signs the car on afresh" {
  check_replay(
    "",
    [
      position(0, "cab", 0),
      request(0, "ann", 0, 10),
      offline(10_000, "cab"),
      request(12_000, "bo", 0, 10),
      position(141_000, "cab", 1),
    ],
    [
      `{"window_ms":0,"served":2,"canceled":0,"unserved":0,`
        + `"wait_ms":{"mean":73500,"p90":145000,"max":145000},"pickup_seconds":14,`
        + `"both":{"riders":2,"ms_saved":0,"better":0,"worse":0}}`,
      `{"window_ms":3000,"served":2,"canceled":0,"unserved":0,`
        + `"wait_ms":{"mean":139000,"p90":273000,"max":273000},"pickup_seconds":139,`
        + `"both":{"riders":2,"ms_saved":-131000,"better":0,"worse":2}}`,
    ],
  )
}

// ## Refusals and options

test "the first bad line is reported by its number, with no output" {
  bad: Text = each(
    lines_of([request(1999, "bo", 2, 10)]),
    lines_of([request(2000, "ann", 2, 10)]),
    `{"ms":2000,"type":"accept","offer":1}` + "\n",
    "nonsense\n",
  )
  first: Text = each("\n", lines_of([position(0, "cab", 0)]))
  scenarios.run(main.main, autostart: false, () => {
    run = run_command(
      "replay",
      input: first + lines_of([request(2000, "ann", 1, 10)]) + bad + "x\n",
    )
    expect run.exit_code == 1 and run.stdout == ""
    expect run.stderr.lines() is [report] and report.starts_with("ride-rounds: line 3: ")
  })
}

test "a bad option is named, and ends it with 2" {
  (words, named) = each(
    ("replay --windows 0s", "--windows"),
    ("replay --windows 1s,", "--windows"),
    ("replay --windows 1s,3", "--windows"),
    ("replay --windows=", "--windows"),
    ("replay --speed 0", "--speed"),
    ("replay --speed 1.5", "--speed"),
    ("replay --reply-time 999us", "--reply-time"),
    ("replay --silence 0s", "--silence"),
    ("replay --candidates 0", "--candidates"),
    ("replay --window 3s", "--window"),
    ("--window=3s replay", "--window"),
    ("replay --routing-rate 5", "routing"),
    ("--windows 3s", "--windows"),
  )
  scenarios.run(main.main, autostart: false, () => {
    run = run_command(words)
    expect run.exit_code == 2 and run.stdout == "" and run.stderr.contains(named)
  })
}

test "an empty log has a line for each window, in the order given" {
  check_replay("--windows 1m,1ms,1m,2500us", [], [0, 60_000, 1, 60_000, 2].map(ms => {
    "\{\"window_ms\":{ms},"
      + `"served":0,"canceled":0,"unserved":0,"wait_ms":null,"pickup_seconds":0,`
      + `"both":{"riders":0,"ms_saved":0,"better":0,"worse":0}}`
  }))
}

// The cab is 111 m away, and the first round is at 3 s.
test "the worker's options apply, and a fraction of a millisecond is dropped" {
  (options, told) = each(
    ("", `"max":19000`),
    ("--radius 111", `"unserved":1`),
    ("--offer-time 2s", `"unserved":1`),
    ("--offer-time 2000500us", `"unserved":1`),
    ("--reply-time 1500us", `"max":17001`),
    ("--silence 5s", `"max":19000`),
    ("--silence 4999500us", `"unserved":1`),
  )
  log = lines_of([position(0, "cab", 1), request(0, "ann", 0, 10)])
  scenarios.run(main.main, autostart: false, () => {
    expect run_command("replay {options}", input: log).stdout.lines()[1].contains(told)
  })
}

test "if nobody reads a replay's output, it ends with 3" {
  scenarios.run(main.main, autostart: false, () => {
    process = start_command("replay")
    process.close_output()
    process.close_input()
    expect process.wait_for_exit(5s) == 3
  })
}

test "a log that spans more time than the clock holds ends it with 1" {
  log = lines_of([position(0, "cab", 0), request(Int.max_value(), "ann", 0, 10)])
  scenarios.run(main.main, autostart: false, () => {
    run = run_command("replay", input: log)
    expect run.exit_code == 1 and run.stdout == "" and run.stderr.contains("too many years")
  })
}
