// Runs the real main against a fake routing service, on a simulated network and clock. main.tests,
// worker_rounds.tests, worker_drivers.tests and worker_routing.tests use these.
import json
import server/scenarios { HostProcess, peer_address }
import ./main
import ./notices
import ./stories { lines_of, notices_in, position, request }

pub fn with_routing(story: fn()) {
  variables: [Str] = ["ROUTING_URL={peer_address("routing")}"]
  scenarios.run(main.main, autostart: false, settings: variables, story)
}

pub fn story_of(process: HostProcess) -> Text { stories.told(notices_in(process.stdout())) }

pub fn reports_in(output: Str) -> List<notices.RoundReport> {
  notices_in(output).filter_map(notice => if notice is :round(report) { report } else { none })
}

pub fn reports_of(process: HostProcess) -> List<notices.RoundReport> {
  reports_in(process.stdout())
}

pub fn two_riders_and_two_cars() -> Text {
  lines_of([request("ann", 10), request("bo", 14), position("cab", 12), position("van", 7)])
}

// Each rider has a car at the same block.
pub fn crowd(size: Size) -> Text {
  lines_of(
    List.filled_by(size, n => request("r{n}", n)) + List.filled_by(size, n => position("d{n}", n))
  )
}

// When each notice of this type was written, in whole seconds.
pub fn seconds_of(process: HostProcess, notice_type: Str) -> List<Int> {
  process.stdout()
    .lines()
    .map(line => json.try_decode<Stamp>(line) else panic("it's a notice"))
    .filter(stamp => stamp.notice_type == notice_type)
    .map(stamp => stamp.ms / 1000)
}

data Stamp { ms: Int, notice_type: Text }
Stamp is json.Json { notice_type as "type" }

// Puts _ in place of the times, which vary a little and have tests of their own.
pub fn without_times(line: Str) -> Text {
  var text = copy line
  for key in [`"ms":`, `"ms_held":`] {
    (before, some(after)) = text.cut_text(key) else continue
    text = "{before}{key}_{after[after.skip(0, ascii_set("0123456789"))..]}"
  }

  text
}
