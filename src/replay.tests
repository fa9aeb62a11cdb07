// These tests run the real main's replay, with no routing service.
import server/scenarios { CommandResult, run_command, start_command }
import ./main

with scenarios

fn lines(each_line: [Text]) -> Text { each_line.map(line => "{line}\n").join("") }

fn placed(lat: Str) -> Text { "\{\"lat\":{lat},\"lon\":0\}" }

fn position(ms: Int, driver: Str, lat: Str) -> Text {
  "\{\"ms\":{ms},\"type\":\"position\",\"driver\":\"{driver}\",\"at\":{placed(lat)}\}"
}

fn offline(ms: Int, driver: Str) -> Text {
  "\{\"ms\":{ms},\"type\":\"offline\",\"driver\":\"{driver}\"\}"
}

fn request(ms: Int, rider: Str, lat: Str, to: Str, more: Str = "") -> Text {
  "\{\"ms\":{ms},\"type\":\"request\",\"rider\":\"{rider}\","
    + "\"at\":{placed(lat)},\"to\":{placed(to)}{more}\}"
}

fn check_replay(options: Str, log: [Text], expected: [Text]) {
  scenarios.run(main.main, autostart: false, () => {
    expect run_command("replay {options}", input: lines(log))
      == CommandResult { exit_code: 0, stdout: lines(expected) }
  })
}

test "a long enough window swaps two riders' cars, and a short one only holds them" {
  check_replay(
    "--windows 3s,600ms",
    [
      position(0, "cab", "51.512"),
      position(0, "van", "51.507"),
      request(500, "ann", "51.51", "51.52"),
      request(1000, "bo", "51.514", "51.52"),
    ],
    [
      `{"window_ms":0,"served":2,"canceled":0,"unserved":0,`
        + `"wait_ms":{"mean":64500,"p90":99000,"max":99000},"pickup_seconds":125,`
        + `"both":{"riders":2,"ms_saved":0,"better":0,"worse":0}}`,
      `{"window_ms":3000,"served":2,"canceled":0,"unserved":0,`
        + `"wait_ms":{"mean":39250,"p90":46500,"max":46500},"pickup_seconds":70,`
        + `"both":{"riders":2,"ms_saved":50500,"better":1,"worse":1}}`,
      `{"window_ms":600,"served":2,"canceled":0,"unserved":0,`
        + `"wait_ms":{"mean":64650,"p90":99200,"max":99200},"pickup_seconds":125,`
        + `"both":{"riders":2,"ms_saved":-300,"better":0,"worse":2}}`,
    ],
  )
}

test "a round prefers a near newcomer to a far rider with little weight" {
  check_replay(
    "--rider-weight 5",
    [
      position(0, "cab", "51.5"),
      request(0, "ann", "51.501", "51.51"),
      request(10000, "bo", "51.53", "51.54"),
      position(20000, "cab", "51.53"),
      request(140000, "cy", "51.511", "51.52"),
    ],
    [
      `{"window_ms":0,"served":3,"canceled":0,"unserved":0,`
        + `"wait_ms":{"mean":417333,"p90":825000,"max":825000},"pickup_seconds":695,`
        + `"both":{"riders":3,"ms_saved":0,"better":0,"worse":0}}`,
      `{"window_ms":3000,"served":3,"canceled":0,"unserved":0,`
        + `"wait_ms":{"mean":151666,"p90":416000,"max":416000},"pickup_seconds":167,`
        + `"both":{"riders":3,"ms_saved":797000,"better":1,"worse":2}}`,
    ],
  )
}

test "drivers decline and ignore offers, and a rider whom all turn down is unserved" {
  check_replay(
    "--windows 5s --reply-time 1s --offer-time 10s",
    [
      position(0, "cab", "51.501"),
      position(0, "van", "51.502"),
      position(0, "bus", "51.503"),
      request(1000, "ann", "51.5", "51.51", `,"declined_by":["cab"],"ignored_by":["cab","van"]`),
      request(400000, "bo", "51.5", "51.51", `,"declined_by":["cab","bus"],"ignored_by":["van"]`),
    ],
    [
      `{"window_ms":0,"served":1,"canceled":0,"unserved":1,`
        + `"wait_ms":{"mean":54000,"p90":54000,"max":54000},"pickup_seconds":42,`
        + `"both":{"riders":1,"ms_saved":0,"better":0,"worse":0}}`,
      `{"window_ms":5000,"served":1,"canceled":0,"unserved":1,`
        + `"wait_ms":{"mean":62000,"p90":62000,"max":62000},"pickup_seconds":42,`
        + `"both":{"riders":1,"ms_saved":-8000,"better":0,"worse":1}}`,
    ],
  )
}

test "the same cancel is after boarding in one history, and before it in another" {
  check_replay(
    "",
    [
      position(0, "cab", "51.501"),
      request(1000, "ann", "51.5", "51.51"),
      `{"ms":17000,"type":"cancel","rider":"ann"}`,
      `{"ms":17000,"type":"cancel","rider":"nobody"}`,
      request(300000, "bo", "51.503", "51.51"),
    ],
    [
      `{"window_ms":0,"served":2,"canceled":0,"unserved":0,`
        + `"wait_ms":{"mean":57500,"p90":99000,"max":99000},"pickup_seconds":111,`
        + `"both":{"riders":2,"ms_saved":0,"better":0,"worse":0}}`,
      `{"window_ms":3000,"served":1,"canceled":1,"unserved":0,`
        + `"wait_ms":{"mean":30000,"p90":30000,"max":30000},"pickup_seconds":28,`
        + `"both":{"riders":1,"ms_saved":69000,"better":1,"worse":0}}`,
    ],
  )
}

test "drivers sign off before and after boarding, and on again" {
  check_replay(
    "--windows 4s --speed 10",
    [
      position(0, "cab", "51.501"),
      position(0, "van", "51.505"),
      request(0, "ann", "51.5", "51.52"),
      `{"ms":8000,"type":"offline","driver":"cab"}`,
      `{"ms":100000,"type":"offline","driver":"van"}`,
      position(120000, "van", "51.49"),
      request(130000, "bo", "51.491", "51.5"),
      request(270000, "cy", "51.502", "51.5"),
    ],
    [
      `{"window_ms":0,"served":3,"canceled":0,"unserved":0,`
        + `"wait_ms":{"mean":338000,"p90":482000,"max":482000},"pickup_seconds":400,`
        + `"both":{"riders":3,"ms_saved":0,"better":0,"worse":0}}`,
      `{"window_ms":4000,"served":3,"canceled":0,"unserved":0,`
        + `"wait_ms":{"mean":338000,"p90":482000,"max":482000},"pickup_seconds":400,`
        + `"both":{"riders":3,"ms_saved":0,"better":0,"worse":0}}`,
    ],
  )
}

test "a log in Unix time is played, with a rider who waits out of reach for a day" {
  check_replay(
    "--windows 10s",
    [
      position(1_800_000_000_000, "d1", "11.001"),
      position(1_800_000_000_000, "d2", "12.002"),
      position(1_800_000_000_000, "d3", "13.003"),
      position(1_800_000_000_000, "d4", "14.004"),
      position(1_800_000_000_000, "d5", "15.005"),
      position(1_800_000_000_000, "d6", "16.006"),
      position(1_800_000_000_000, "d7", "17.007"),
      position(1_800_000_000_000, "d8", "18.008"),
      position(1_800_000_000_000, "d9", "19.009"),
      position(1_800_000_000_000, "d10", "20.01"),
      request(1_800_000_000_100, "far", "40", "40.01"),
      request(1_800_000_001_000, "r1", "11", "11.01"),
      request(1_800_000_002_000, "r2", "12", "12.01"),
      request(1_800_000_003_000, "r3", "13", "13.01"),
      request(1_800_000_004_000, "r4", "14", "14.01"),
      request(1_800_000_005_000, "r5", "15", "15.01"),
      request(1_800_000_006_000, "r6", "16", "16.01"),
      request(1_800_000_007_000, "r7", "17", "17.01"),
      request(1_800_000_008_000, "r8", "18", "18.01"),
      request(1_800_000_009_000, "r9", "19", "19.01"),
      request(1_800_000_010_000, "r10", "20", "20.01"),
      `{"ms":1800086400000,"type":"cancel","rider":"far"}`,
    ],
    [
      `{"window_ms":0,"served":10,"canceled":1,"unserved":0,`
        + `"wait_ms":{"mean":78400,"p90":127000,"max":141000},"pickup_seconds":764,`
        + `"both":{"riders":10,"ms_saved":0,"better":0,"worse":0}}`,
      `{"window_ms":10000,"served":10,"canceled":1,"unserved":0,`
        + `"wait_ms":{"mean":82900,"p90":128000,"max":141000},"pickup_seconds":764,`
        + `"both":{"riders":10,"ms_saved":-45000,"better":0,"worse":9}}`,
    ],
  )
}

test "with nobody served, there are no waits" {
  check_replay(
    "",
    [request(0, "ann", "51.5", "51.51"), position(5000, "cab", "51.55")],
    [
      `{"window_ms":0,"served":0,"canceled":0,"unserved":1,`
        + `"wait_ms":null,"pickup_seconds":0,`
        + `"both":{"riders":0,"ms_saved":0,"better":0,"worse":0}}`,
      `{"window_ms":3000,"served":0,"canceled":0,"unserved":1,`
        + `"wait_ms":null,"pickup_seconds":0,`
        + `"both":{"riders":0,"ms_saved":0,"better":0,"worse":0}}`,
    ],
  )
}

// ## Silence

test "a silent car isn't sent" {
  check_replay(
    "--silence 2m",
    [
      position(0, "cab", "51.501"),
      position(0, "van", "51.503"),
      position(100000, "van", "51.503"),
      request(130000, "ann", "51.5", "51.501"),
    ],
    [
      `{"window_ms":0,"served":1,"canceled":0,"unserved":0,`
        + `"wait_ms":{"mean":44000,"p90":44000,"max":44000},"pickup_seconds":42,`
        + `"both":{"riders":1,"ms_saved":0,"better":0,"worse":0}}`,
      `{"window_ms":3000,"served":1,"canceled":0,"unserved":0,`
        + `"wait_ms":{"mean":46000,"p90":46000,"max":46000},"pickup_seconds":42,`
        + `"both":{"riders":1,"ms_saved":-2000,"better":0,"worse":1}}`,
    ],
  )
}

test "without --silence, a silent car is still sent" {
  check_replay(
    "",
    [
      position(0, "cab", "51.501"),
      position(0, "van", "51.503"),
      position(100000, "van", "51.503"),
      request(130000, "ann", "51.5", "51.501"),
    ],
    [
      `{"window_ms":0,"served":1,"canceled":0,"unserved":0,`
        + `"wait_ms":{"mean":16000,"p90":16000,"max":16000},"pickup_seconds":14,`
        + `"both":{"riders":1,"ms_saved":0,"better":0,"worse":0}}`,
      `{"window_ms":3000,"served":1,"canceled":0,"unserved":0,`
        + `"wait_ms":{"mean":18000,"p90":18000,"max":18000},"pickup_seconds":14,`
        + `"both":{"riders":1,"ms_saved":-2000,"better":0,"worse":1}}`,
    ],
  )
}

test "a position just in time breaks a silence, and doesn't move the car" {
  check_replay(
    "--silence 1m",
    [
      position(0, "cab", "51.501"),
      position(59999, "cab", "51.502"),
      request(61000, "ann", "51.5", "51.501"),
    ],
    [
      `{"window_ms":0,"served":1,"canceled":0,"unserved":0,`
        + `"wait_ms":{"mean":16000,"p90":16000,"max":16000},"pickup_seconds":14,`
        + `"both":{"riders":1,"ms_saved":0,"better":0,"worse":0}}`,
      `{"window_ms":3000,"served":1,"canceled":0,"unserved":0,`
        + `"wait_ms":{"mean":18000,"p90":18000,"max":18000},"pickup_seconds":14,`
        + `"both":{"riders":1,"ms_saved":-2000,"better":0,"worse":1}}`,
    ],
  )
}

test "a position at the very moment of a lapse signs the car on afresh" {
  check_replay(
    "--silence 1m",
    [
      position(0, "cab", "51.501"),
      position(60000, "cab", "51.502"),
      request(61000, "ann", "51.5", "51.501"),
    ],
    [
      `{"window_ms":0,"served":1,"canceled":0,"unserved":0,`
        + `"wait_ms":{"mean":30000,"p90":30000,"max":30000},"pickup_seconds":28,`
        + `"both":{"riders":1,"ms_saved":0,"better":0,"worse":0}}`,
      `{"window_ms":3000,"served":1,"canceled":0,"unserved":0,`
        + `"wait_ms":{"mean":32000,"p90":32000,"max":32000},"pickup_seconds":28,`
        + `"both":{"riders":1,"ms_saved":-2000,"better":0,"worse":1}}`,
    ],
  )
}

test "a lapse frees the rider whose offer its driver was ignoring" {
  check_replay(
    "--silence 1m",
    [
      position(0, "cab", "51.501"),
      position(50000, "van", "51.502"),
      request(56000, "ann", "51.5", "51.501", `,"ignored_by":["cab"]`),
    ],
    [
      `{"window_ms":0,"served":1,"canceled":0,"unserved":0,`
        + `"wait_ms":{"mean":34000,"p90":34000,"max":34000},"pickup_seconds":28,`
        + `"both":{"riders":1,"ms_saved":0,"better":0,"worse":0}}`,
      `{"window_ms":3000,"served":1,"canceled":0,"unserved":0,`
        + `"wait_ms":{"mean":34000,"p90":34000,"max":34000},"pickup_seconds":28,`
        + `"both":{"riders":1,"ms_saved":0,"better":0,"worse":0}}`,
    ],
  )
}

test "drivers go on lapsing after the log's end" {
  check_replay(
    "--silence 1m --windows 10s,1m",
    [position(0, "cab", "51.501"), request(1000, "ann", "51.5", "51.501")],
    [
      `{"window_ms":0,"served":1,"canceled":0,"unserved":0,`
        + `"wait_ms":{"mean":16000,"p90":16000,"max":16000},"pickup_seconds":14,`
        + `"both":{"riders":1,"ms_saved":0,"better":0,"worse":0}}`,
      `{"window_ms":10000,"served":1,"canceled":0,"unserved":0,`
        + `"wait_ms":{"mean":25000,"p90":25000,"max":25000},"pickup_seconds":14,`
        + `"both":{"riders":1,"ms_saved":-9000,"better":0,"worse":1}}`,
      `{"window_ms":60000,"served":0,"canceled":0,"unserved":1,`
        + `"wait_ms":null,"pickup_seconds":0,`
        + `"both":{"riders":0,"ms_saved":0,"better":0,"worse":0}}`,
    ],
  )
}

test "a driver who has lapsed can't sign off, and comes back at their next position" {
  check_replay(
    "--silence 1m",
    [
      position(0, "cab", "51.501"),
      request(70000, "ann", "51.5", "51.501"),
      `{"ms":80000,"type":"offline","driver":"cab"}`,
      position(100000, "cab", "51.502"),
    ],
    [
      `{"window_ms":0,"served":1,"canceled":0,"unserved":0,`
        + `"wait_ms":{"mean":60000,"p90":60000,"max":60000},"pickup_seconds":28,`
        + `"both":{"riders":1,"ms_saved":0,"better":0,"worse":0}}`,
      `{"window_ms":3000,"served":1,"canceled":0,"unserved":0,`
        + `"wait_ms":{"mean":62000,"p90":62000,"max":62000},"pickup_seconds":28,`
        + `"both":{"riders":1,"ms_saved":-2000,"better":0,"worse":1}}`,
    ],
  )
}

// ## Drivers who leave and come back

test "a driver who keeps signing off and on gets two offers, and then the rider gets another car" {
  check_replay(
    "",
    [
      request(0, "ann", "51.5", "51.51", `,"ignored_by":["cab"]`),
      position(0, "van", "51.502"),
      position(0, "cab", "51.501"),
      offline(10000, "cab"),
      position(10000, "cab", "51.501"),
      offline(20000, "cab"),
      position(20000, "cab", "51.501"),
      offline(30000, "cab"),
      position(30000, "cab", "51.501"),
      offline(40000, "cab"),
      position(40000, "cab", "51.501"),
    ],
    [
      `{"window_ms":0,"served":1,"canceled":0,"unserved":0,`
        + `"wait_ms":{"mean":50000,"p90":50000,"max":50000},"pickup_seconds":28,`
        + `"both":{"riders":1,"ms_saved":0,"better":0,"worse":0}}`,
      `{"window_ms":3000,"served":1,"canceled":0,"unserved":0,`
        + `"wait_ms":{"mean":51000,"p90":51000,"max":51000},"pickup_seconds":28,`
        + `"both":{"riders":1,"ms_saved":-1000,"better":0,"worse":1}}`,
    ],
  )
}

test "a driver who keeps lapsing gets two offers, and then the rider gets another car" {
  check_replay(
    "--silence 10s",
    [
      request(0, "ann", "51.5", "51.51", `,"ignored_by":["cab"]`),
      position(0, "cab", "51.501"),
      position(0, "van", "51.502"),
      position(5000, "van", "51.502"),
      position(10000, "cab", "51.501"),
      position(10000, "van", "51.502"),
      position(15000, "van", "51.502"),
      position(20000, "cab", "51.501"),
      position(20000, "van", "51.502"),
      position(25000, "van", "51.502"),
      position(30000, "cab", "51.501"),
      position(30000, "van", "51.502"),
      position(35000, "van", "51.502"),
      position(40000, "cab", "51.501"),
      position(40000, "van", "51.502"),
      position(45000, "van", "51.502"),
    ],
    [
      `{"window_ms":0,"served":1,"canceled":0,"unserved":0,`
        + `"wait_ms":{"mean":50000,"p90":50000,"max":50000},"pickup_seconds":28,`
        + `"both":{"riders":1,"ms_saved":0,"better":0,"worse":0}}`,
      `{"window_ms":3000,"served":1,"canceled":0,"unserved":0,`
        + `"wait_ms":{"mean":51000,"p90":51000,"max":51000},"pickup_seconds":28,`
        + `"both":{"riders":1,"ms_saved":-1000,"better":0,"worse":1}}`,
    ],
  )
}

test "each driver who leaves a request is counted separately" {
  check_replay(
    "",
    [
      position(0, "cab", "51.501"),
      request(0, "ann", "51.5", "51.51"),
      offline(7000, "cab"),
      position(8000, "van", "51.502"),
      offline(13000, "van"),
      position(20000, "van", "51.502"),
    ],
    [
      `{"window_ms":0,"served":1,"canceled":0,"unserved":0,`
        + `"wait_ms":{"mean":50000,"p90":50000,"max":50000},"pickup_seconds":28,`
        + `"both":{"riders":1,"ms_saved":0,"better":0,"worse":0}}`,
      `{"window_ms":3000,"served":1,"canceled":0,"unserved":0,`
        + `"wait_ms":{"mean":51000,"p90":51000,"max":51000},"pickup_seconds":28,`
        + `"both":{"riders":1,"ms_saved":-1000,"better":0,"worse":1}}`,
    ],
  )
}

test "a lapse and a sign-off count together, and only for that request" {
  check_replay(
    "--silence 20s",
    [
      position(0, "cab", "51.501"),
      request(19000, "ann", "51.5", "51.51"),
      position(25000, "cab", "51.501"),
      offline(32000, "cab"),
      position(33000, "cab", "51.501"),
      request(40000, "bo", "51.503", "51.51"),
      offline(46000, "cab"),
      position(47000, "cab", "51.501"),
    ],
    [
      `{"window_ms":0,"served":1,"canceled":0,"unserved":1,`
        + `"wait_ms":{"mean":37000,"p90":37000,"max":37000},"pickup_seconds":28,`
        + `"both":{"riders":1,"ms_saved":0,"better":0,"worse":0}}`,
      `{"window_ms":3000,"served":1,"canceled":0,"unserved":1,`
        + `"wait_ms":{"mean":38000,"p90":38000,"max":38000},"pickup_seconds":28,`
        + `"both":{"riders":1,"ms_saved":-1000,"better":0,"worse":1}}`,
    ],
  )
}

// ## Signing off with a rider aboard

test "a car that signs off and on with a rider aboard finishes that trip first" {
  check_replay(
    "",
    [
      position(0, "cab", "51.5"),
      request(0, "ann", "51.5", "51.51"),
      offline(10000, "cab"),
      position(11000, "cab", "51.5"),
      request(12000, "bo", "51.5", "51.51"),
    ],
    [
      `{"window_ms":0,"served":2,"canceled":0,"unserved":0,`
        + `"wait_ms":{"mean":136000,"p90":270000,"max":270000},"pickup_seconds":139,`
        + `"both":{"riders":2,"ms_saved":0,"better":0,"worse":0}}`,
      `{"window_ms":3000,"served":2,"canceled":0,"unserved":0,`
        + `"wait_ms":{"mean":139000,"p90":273000,"max":273000},"pickup_seconds":139,`
        + `"both":{"riders":2,"ms_saved":-6000,"better":0,"worse":2}}`,
    ],
  )
}

test "a further sign-off during the trip counts anew, and takes the car away at the dropoff" {
  check_replay(
    "",
    [
      position(0, "cab", "51.5"),
      request(0, "ann", "51.5", "51.51"),
      offline(10000, "cab"),
      position(11000, "cab", "51.5"),
      request(12000, "bo", "51.5", "51.51"),
      offline(20000, "cab"),
    ],
    [
      `{"window_ms":0,"served":1,"canceled":0,"unserved":1,`
        + `"wait_ms":{"mean":2000,"p90":2000,"max":2000},"pickup_seconds":0,`
        + `"both":{"riders":1,"ms_saved":0,"better":0,"worse":0}}`,
      `{"window_ms":3000,"served":1,"canceled":0,"unserved":1,`
        + `"wait_ms":{"mean":5000,"p90":5000,"max":5000},"pickup_seconds":0,`
        + `"both":{"riders":1,"ms_saved":-3000,"better":0,"worse":1}}`,
    ],
  )
}

test "a position in the dropoff's own millisecond signs the car on afresh" {
  check_replay(
    "",
    [
      position(0, "cab", "51.5"),
      request(0, "ann", "51.5", "51.51"),
      offline(10000, "cab"),
      request(12000, "bo", "51.5", "51.51"),
      position(141000, "cab", "51.501"),
    ],
    [
      `{"window_ms":0,"served":2,"canceled":0,"unserved":0,`
        + `"wait_ms":{"mean":73500,"p90":145000,"max":145000},"pickup_seconds":14,`
        + `"both":{"riders":2,"ms_saved":0,"better":0,"worse":0}}`,
      `{"window_ms":3000,"served":2,"canceled":0,"unserved":0,`
        + `"wait_ms":{"mean":139000,"p90":273000,"max":273000},"pickup_seconds":139,`
        + `"both":{"riders":2,"ms_saved":-131000,"better":0,"worse":2}}`,
    ],
  )
}

// ## Refusals and options

test "the first bad line is reported by its number, with no output" {
  bad: Text = each(
    request(1999, "bo", "51.502", "51.51"),
    request(2000, "ann", "51.502", "51.51"),
    `{"ms":2000,"type":"accept","offer":1}`,
    "nonsense",
  )
  first = each("", position(0, "cab", "51.5"))
  scenarios.run(main.main, autostart: false, () => {
    run = run_command("replay", input: lines([
      first,
      request(2000, "ann", "51.501", "51.51"),
      bad,
      "x",
    ]))
    expect run.exit_code == 1 and run.stdout == ""
    expect run.stderr.lines() is [report] and report.starts_with("ride-rounds: line 3: ")
  })
}

test "a bad option is named, and ends it with 2" {
  (words, named) = each(
    ("replay --windows 0s", "--windows"),
    ("replay --windows 1s,", "--windows"),
    ("replay --windows 1s,3", "--windows"),
    ("replay --windows=", "--windows"),
    ("replay --speed 0", "--speed"),
    ("replay --speed 1.5", "--speed"),
    ("replay --reply-time 999us", "--reply-time"),
    ("replay --silence 0s", "--silence"),
    ("replay --candidates 0", "--candidates"),
    ("replay --window 3s", "--window"),
    ("--window=3s replay", "--window"),
    ("replay --routing-rate 5", "routing"),
    ("--windows 3s", "--windows"),
  )
  scenarios.run(main.main, autostart: false, () => {
    run = run_command(words)
    expect run.exit_code == 2 and run.stdout == "" and run.stderr.contains(named)
  })
}

test "an empty log has a line for each window, in the order given" {
  check_replay("--windows 1m,1ms,1m,2500us", [], [0, 60_000, 1, 60_000, 2].map(ms => {
    "\{\"window_ms\":{ms},"
      + `"served":0,"canceled":0,"unserved":0,"wait_ms":null,"pickup_seconds":0,`
      + `"both":{"riders":0,"ms_saved":0,"better":0,"worse":0}}`
  }))
}

// The cab is 111 m away, and the first round is at 3 s.
test "the worker's options apply, and a fraction of a millisecond is dropped" {
  (options, told) = each(
    ("", `"max":19000`),
    ("--radius 111", `"unserved":1`),
    ("--offer-time 2s", `"unserved":1`),
    ("--offer-time 2000500us", `"unserved":1`),
    ("--reply-time 1500us", `"max":17001`),
    ("--silence 5s", `"max":19000`),
    ("--silence 4999500us", `"unserved":1`),
  )
  log = lines([position(0, "cab", "51.501"), request(0, "ann", "51.5", "51.51")])
  scenarios.run(main.main, autostart: false, () => {
    expect run_command("replay {options}", input: log).stdout.lines()[1].contains(told)
  })
}

test "if nobody reads a replay's output, it ends with 3" {
  scenarios.run(main.main, autostart: false, () => {
    process = start_command("replay")
    process.close_output()
    process.close_input()
    expect process.wait_for_exit(5s) == 3
  })
}

test "a log that spans more time than the clock holds ends it with 1" {
  log = lines([position(0, "cab", "51.5"), request(Int.max_value(), "ann", "51.5", "51.51")])
  scenarios.run(main.main, autostart: false, () => {
    run = run_command("replay", input: log)
    expect run.exit_code == 1 and run.stdout == "" and run.stderr.contains("too many years")
  })
}
