// Plays the log on standard input once with the nearest car and once for each window, and writes a
// line about each history.
import io
import json
import ./fates
import ./history { Settings }
import ./log_clock { TooLong }
import ./logs { BadEntry, EventLog }

// Returns the exit code.
pub fn run(settings: Settings, windows: [Duration]) -> u8 {
  var log = EventLog.new(), line_number = 0
  io.each_stdin_line(line => {
    line_number += 1
    log.add_line(line)
  }) catch e {
    return match e {
      json.Error(reason) => io.report(1, "ride-rounds: line {line_number}: {reason}")
      BadEntry(reason) => io.report(1, "ride-rounds: line {line_number}: {reason.message}")
      io.Error(reason) => io.report(1, "ride-rounds: {reason}")
    }
  }

  reports = compare(log, settings, windows) catch TooLong {} {
    return io.report(
      1,
      "ride-rounds: a history lasts too many years for its waits and weights to be counted",
    )
  }

  lines = reports.map(report => "{json.encode(report)}\n")
  io.write_stdout(lines.join("")) catch e {
    return io.report(3, "ride-rounds: output was lost: {e}")
  }

  0
}

fn compare(log: EventLog, settings: Settings, windows: [Duration]) -> List<fates.Report>
    uses nothing {
  // Each history counts every request exactly once.
  claim if succeeds {
    result.size == windows.size + 1 and every report in result {
      report.served + report.canceled + report.unserved
        == log.entries.count(entry => entry.event.value is :request(_))
    }
  }

  // A window's line is the same whichever other windows are played.
  claim if succeeds {
    every at, window in windows {
      result[at + 1] == fates.report(
        window.ms(),
        history.play(log, settings, window),
        history.play(log, settings, none),
      )
    }
  }

  nearest = history.play(log, settings, none)
  [fates.report(0, nearest, nearest)]
    + windows.map(window => fates.report(window.ms(), history.play(log, settings, window), nearest))
}
