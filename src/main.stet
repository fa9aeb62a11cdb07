// ride-rounds [OPTIONS]
//
// Reads events from standard input, and writes offers, pickups and reports to standard output.
// ROUTING_URL says where the routing service is.
//
// ride-rounds replay [OPTIONS]
//
// Reads a log from standard input, and compares rounds with sending the nearest car.
import cli
import client
import error
import io
import settings
import sockets
import time
import web
import ./history
import ./market { Policy }
import ./offers
import ./replay
import ./routing { CallCount }
import ./shortlists { Positive, Reach }
import ./worker

// Nothing reaches the routing service except by the function that waits for a turn. The other
// exception is proved to write only to standard error.
claim never uses network except [routing.ask, worker.report_first_failure]

// The log stops every task while standard error is full, so only bad input and the exit may use it.
// The HTTP client is told not to, and the report of a failure only does if it has no other way.
claim never uses Log except [
  worker.read_events,
  cli.report,
  io.report,
  Http,
  worker.report_first_failure,
]

claim before client.new_pool(quiet: is_quiet) { is_quiet }

// Nothing closes a round except the functions that are proved to close it with the best plan.
claim never uses market.Market.close_round except [
  worker.Dispatcher.try_to_close_round,
  history.close_round,
]

// Every offer is made by the function that's proved to use up one of its request's two.
claim never uses offers.Offers.make except [market.Market.make_offer]

// Matches riders and drivers in rounds. Reads events as JSON lines, and asks the service at
// ROUTING_URL for pickup times.
data Options {
  window: Period = 3s,           // the time between rounds
  offer_time: Period = 15s,      // how long a driver has to answer an offer
  silence: Period?,              // drop a driver who sends no position for this long
  rider_weight: Weight = 15,     // seconds of credit each time a rider is carried forward
  driver_weight: Weight = 2,     // the same for a driver
  candidates: Positive = 8,      // ask about this many of the nearest cars for each rider
  radius: Positive = 5000,       // ignore cars more than this many meters away
  routing_rate: CallCount = 50,  // the most routing calls in a second
  routing_calls: CallCount = 8,  // the most routing calls at once
  routing_time: Period = 1s,     // how long a round begins calls for, and each call may take
  command: Command?,
}

Options is cli.Cli { command as "COMMAND" }

type Command =
  // play a log under several windows, and with the nearest car; takes no --window or routing option
  | replay(ReplayOptions)

data ReplayOptions is cli.Cli {
  windows: Windows = Windows { periods: [3s] },  // the windows to try, such as 1s,3s,10s
  speed: Positive = 8,                           // how many meters a car drives in a second
  reply_time: Period = 2s,                       // how long a driver takes to answer an offer
}

data Windows { periods: List<Period> }

Windows is Shown {
  fn text(self) -> Text { @periods.map(window => "{window}").join(",") }
}

Windows is FromText {
  misfit = "must be times of at least 1ms, such as 1s,3s,10s"

  fn read(text: Str) -> Windows? {
    var windows = List<Period>()
    for part in text.split(',') { windows.push(try Period.of(try time.parse_duration(part))) }
    Windows { periods: windows }
  }
}

type Period = Duration where it >= 1ms, "must be at least 1ms"

// The limit keeps a round's sums far from overflowing, however long someone waits. A replay
// can wait for longer than any worker, so it checks.
type Weight = Int where 0 <= it <= 3600

fn Options.policy(self) -> Policy {
  Policy {
    reach: Reach { candidates: @candidates, radius_meters: @radius },
    offer_time: @offer_time,
    rider_weight: @rider_weight,
    driver_weight: @driver_weight,
    silence: @silence,
  }
}

fn Options.config(self, routing_site: web.Site) -> worker.Config {
  worker.Config {
    window: @window,
    policy: @policy(),
    routing_site,
    limits: routing.Limits {
      calls_per_second: @routing_rate,
      calls_at_once: @routing_calls,
      time_limit: @routing_time,
    },
  }
}

fn configured_site() -> web.Site {
  web.site(settings.url("ROUTING_URL") else fail error.bad_request("ROUTING_URL isn't set"))
}

fn run(config: worker.Config) -> u8 {
  // The worker reports failed calls itself, so the pool needn't log each one.
  with Http = client.new_pool(quiet: true) {
    was_input_clean = worker.run(config) catch e {
      return io.report(3, "ride-rounds: output was lost: {e}")
    }

    if was_input_clean { 0 } else { 1 }
  }
}

fn run_replay(policy: Policy, options: ReplayOptions) -> u8 {
  // Otherwise `--window 10s`, for `--windows 10s`, would quietly replay the default.
  if Env.args().any(word => word.cut('=').0 == "--window" or word.starts_with("--routing-")) {
    return cli.report(
      cli.invalid(
        "ride-rounds",
        "replay takes --windows, and neither --window nor a routing option",
      )
    )
  }

  replay.run(
    history.Settings {
      policy: Policy {
        ..policy,
        offer_time: policy.offer_time.round_down(1ms),
        silence: policy.silence.map(time => time.round_down(1ms)),
      },
      speed: options.speed,
      reply_time: options.reply_time.round_down(1ms),
    },
    options.windows.periods.map(window => window.round_down(1ms)),
  )
}

fn main() -> u8 {
  options = cli.read<Options>("ride-rounds") catch e { return cli.report(e) }
  if options.command is some(:replay(given)) { return run_replay(options.policy(), given) }

  site = configured_site() catch e { return io.report(2, "ride-rounds: {e}") }
  (exit_code, received) = sockets.until_signal([:int, :term], 5s, () => run(options.config(site)))
  if received is some(signal) { Signals.exit_with_signal(signal) }
  exit_code
}
