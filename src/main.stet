// ride-rounds [OPTIONS]
//
// Reads events from standard input, and writes offers, pickups and reports to standard output.
// ROUTING_URL says where the routing service is.
import cli
import client
import error
import io
import settings
import sockets
import web
import ./market { Policy }
import ./routing { CallCount }
import ./shortlists { Positive, Reach }
import ./worker

// Nothing reaches the routing service except by the function that waits for a turn. The other
// exception is proved to write only to standard error.
claim never uses network except [routing.ask, worker.report_first_failure]

// The log stops every task while standard error is full, so only bad input and the exit may use it.
// The HTTP client is told not to, and the report of a failure only does if it has no other way.
claim never uses Log except [
  worker.read_events,
  cli.report,
  io.report,
  Http,
  worker.report_first_failure,
]

claim before client.new_pool(quiet: is_quiet) { is_quiet }

// Nothing closes a round except the function that's proved to close it with the best plan.
claim never uses market.Market.close_round except [worker.Dispatcher.close_round]

// Matches riders and drivers in rounds. Reads events as JSON lines, and asks the service at
// ROUTING_URL for pickup times.
data Options is cli.Cli {
  window: Period = 3s,           // the time between rounds
  offer_time: Period = 15s,      // how long a driver has to answer an offer
  rider_weight: Weight = 15,     // seconds of credit each time a rider is carried forward
  driver_weight: Weight = 2,     // the same for a driver
  candidates: Positive = 8,      // ask about this many of the nearest cars for each rider
  radius: Positive = 5000,       // ignore cars more than this many meters away
  routing_rate: CallCount = 50,  // the most routing calls in a second
  routing_calls: CallCount = 8,  // the most routing calls at once
  routing_time: Period = 1s,     // how long a round begins calls for, and each call may take
}

type Period = Duration where it >= 1ms, "must be at least 1ms"

// The limit keeps a round's sums far from overflowing, however long someone waits.
type Weight = Int where 0 <= it <= 3600

fn Options.config(self, routing_site: web.Site) -> worker.Config {
  worker.Config {
    window: @window,
    policy: Policy {
      reach: Reach { candidates: @candidates, radius_meters: @radius },
      offer_time: @offer_time,
      rider_weight: @rider_weight,
      driver_weight: @driver_weight,
    },
    routing_site,
    limits: routing.Limits {
      calls_per_second: @routing_rate,
      calls_at_once: @routing_calls,
      time_limit: @routing_time,
    },
  }
}

fn configured_site() -> web.Site {
  web.site(settings.url("ROUTING_URL") else fail error.bad_request("ROUTING_URL isn't set"))
}

fn run(config: worker.Config) -> u8 {
  // The worker reports failed calls itself, so the pool needn't log each one.
  with Http = client.new_pool(quiet: true) {
    was_input_clean = worker.run(config) catch e {
      return io.report(3, "ride-rounds: output was lost: {e}")
    }

    if was_input_clean { 0 } else { 1 }
  }
}

fn main() -> u8 {
  options = cli.read<Options>("ride-rounds") catch e { return cli.report(e) }
  site = configured_site() catch e { return io.report(2, "ride-rounds: {e}") }
  (exit_code, received) = sockets.until_signal([:int, :term], 5s, () => run(options.config(site)))
  if received is some(signal) { Signals.exit_with_signal(signal) }
  exit_code
}
