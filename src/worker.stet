// Three tasks run at once. One reads events, one calls the routing service, and the dispatcher,
// which owns the market, hears from both through its inbox. So replies to earlier offers are
// handled while a round waits for its pickup times. A fourth only reports the first failed call.
import cores
import exec
import format
import io
import json { Json }
import net
import queue
import tasks
import web
import ./events { Event }
import ./market { Gathered, Market, OpenRound, Policy, Solved }
import ./notices { Notice }
import ./people { DriverId }
import ./questions { Answer, Question, first_failure }
import ./routing

// When the inbox is full, reading waits for the dispatcher, and replies are timed late. So it holds
// far more than a large fleet sends in an offer's life. The limit is only there to bound memory.
const inbox_size = 1_000_000

pub data Config { window: Duration, policy: Policy, routing_site: web.Site, limits: routing.Limits }

// An event has the time at which it was read, so that a reply which came in time still counts if
// the dispatcher was busy.
type Message =
  | event(event: Event, line: Int, read_at: Duration)
  | answers(List<Answer>)
  | input_ended(was_clean: Bool)

shared port Inbox = queue.Queue<Message> { handle }
shared port ToRoute = queue.Queue<List<Question>> { handle }
shared port Failures = queue.Queue<Text> { handle }

fn inbox(take request: queue.Request<Message>) -> queue.Response<Message> { Inbox.handle(request) }

fn to_route(take request: queue.Request<List<Question>>) -> queue.Response<List<Question>> {
  ToRoute.handle(request)
}

fn failures(take request: queue.Request<Text>) -> queue.Response<Text> { Failures.handle(request) }

// Runs until the input ends, or it's canceled. Returns false if some of it couldn't be read.
pub fn run(config: Config) -> Bool {
  started = Clock.monotonic()
  var dispatcher = Dispatcher {
    config,
    started,
    phase: :gathering,
    next_round: config.window,
    market: Market.new(config.policy.silence),
  }

  with Inbox = queue.Queue<Message>.new(inbox_size),
      ToRoute = queue.Queue<List<Question>>.new(1),
      Failures = queue.Queue<Text>.new(1) {
    tasks.cancel_when(
      () => dispatcher.run(),
      () => {
        _ = tasks.all(
          () => read_events(started),
          () => answer_questions(config),
          () => report_first_failure(),
        )
      },
    )
  }

  dispatcher.was_input_clean
}

// A bad line is reported and skipped, so that it can't strand everyone else.
fn read_events(started: MonotonicTime) {
  var line_number = 0, was_clean = true
  io.each_stdin_line(line => {
    line_number += 1
    if line.trim().is_empty() { return }
    event = json.decode<Event>(line) catch e {
      Log.line("ride-rounds: line {line_number}: {e}")
      was_clean = false
      return
    }

    if not queue.put(inbox, :event(event, line_number, Clock.monotonic() - started)) {
      fail io.error("standard input", :canceled)
    }
  }) catch e {
    if tasks.is_canceled() { return }
    Log.line("ride-rounds: {e}")
    was_clean = false
  }

  _ = queue.put(inbox, :input_ended(was_clean))
}

fn answer_questions(config: Config) {
  routing.serve(
    config.routing_site,
    config.limits,
    () => if queue.pop(to_route) is :ok(questions) { questions } else { none },
    answers => {
      if first_failure(answers) is some(reason) { _ = queue.try_put(failures, reason) }
      _ = queue.put(inbox, :answers(answers))
    },
  )
}

// While standard error is full, a write to its stream holds up only this task, where `Log.line`
// would hold up them all.
fn report_first_failure() {
  claim never uses network except [Net.write]
  claim before Net.write(to, _) {
    any Exec.standard_stream(of) returned opened {
      of is :error and opened is :ok(stream) and identical(to.id(), stream)
    }
  }

  // It writes once, and only uses the log where there's no such stream, as on a simulated machine.
  claim Net.write.calls.size + Log.line.calls.size <= 1
  claim before Log.line(_) { Exec.standard_stream returned :failed(_) }

  :ok(reason) = queue.pop(failures) else return
  line: LogLine = "ride-rounds: some routing calls failed, the first with: {reason}"
  match Exec.standard_stream(:error) {
    :ok(stream) => { _ = Net.write(stream, "{line}\n") }
    :failed(_) => Log.line(line)
  }
}

type Phase = gathering | routing(round: OpenRound, is_last: Bool) | finished

type Dispatcher {
  config: Config,
  started: MonotonicTime,
  phase: Phase,
  next_round: Duration,
  market: Market,
  // Messages that have left the inbox, and come before those that are still in it.
  unhandled: List<Message> = [],
  has_input_ended: Bool = false,
  was_input_clean: Bool = true,
}

data OutputLine is Json { ms: Int, notice: format.Flat<Notice> }

fn Dispatcher.now(self) -> Duration { Clock.monotonic() - @started }

fn Dispatcher.run(edit self) {
  while @phase is not :finished and not tasks.is_canceled() {
    if @unhandled.is_empty() {
      _ = tasks.limit_waits(@time_to_next_timer(), () => queue.wait_for_item(inbox))
    }

    answers = @handle_messages()
    @print_notices(@now())
    if answers is some(times) { @finish_round(times) }
    if @phase is :gathering and (@has_input_ended or @now() >= @next_round) { @open_round() }
  }

  _ = @handle_messages()
  @market.stop()
  @print_notices(@now())
}

fn Dispatcher.time_to_next_timer(self) -> Duration {
  to_round = if @phase is :gathering { @next_round - @now() } else { forever }
  to_expiry = if @market.next_deadline() is some(deadline) { deadline - @now() } else { forever }
  to_lapse = if @market.next_lapse() is some(due) { due - @now() } else { forever }
  max(min(to_round, min(to_expiry, to_lapse)), 0s)
}

// Returns the round's answers, if they've come.
fn Dispatcher.handle_messages(edit self) -> List<Answer>? {
  // This is taken first, so that no expiry or lapse gets ahead of an event that's in the inbox.
  now = @now()
  var answers: List<Answer>? = none
  @unhandled.append(queue.drain(inbox))
  for message in replace(edit @unhandled, []) {
    match message {
      :event(event, line, read_at) => {
        @market.lapse_drivers(read_at)
        @market.apply(event, line, read_at)
      }
      :answers(times) => answers = times
      :input_ended(was_clean) => {
        @has_input_ended = true
        @was_input_clean = was_clean
      }
    }
  }

  @market.lapse_drivers(now)
  @market.expire_offers(now)
  answers
}

// The long computations run on other threads, so that events are still read, and timed, meanwhile.
fn Dispatcher.open_round(edit self) {
  @next_round = @now() + @config.window
  if not @market.has_waiting_rider() {
    if @has_input_ended { @phase = :finished }
    return
  }

  round = cores.compute(() => @market.open_round(@config.policy.reach)) else return
  if queue.put(to_route, round.questions) { @phase = :routing(round, @has_input_ended) }
}

fn Dispatcher.print_notices(edit self, now: Duration) {
  ms = now.ms()
  var lines = ""
  for notice in @market.take_notices() {
    lines.add("{json.encode(OutputLine { ms, notice: format.Flat(notice) })}\n")
  }

  // The notices have left the market, so a signal mustn't stop them from being written.
  if not lines.is_empty() { tasks.uncanceled(forever, () => io.write_stdout(lines)) }
}

// ## Finishing a round

// If a plan was spoiled only by a decline, there are no `silent_drivers`.
type Attempt = closed | spoiled(silent_drivers: List<DriverId>, solve_time: Duration) | canceled

// Solves the round until a plan can be offered. spoiled_plans.stet says what can spoil one, and why
// that doesn't go on for good.
fn Dispatcher.finish_round(edit self, answers: [Answer]) {
  // Only the drivers who spoiled the last plan are left out for having done so.
  claim before Market.leave_out_lapsing(_, _, drivers, _, _) {
    last Dispatcher.try_to_close_round returned :spoiled(found, _) and found == drivers
  }

  while @try_to_close_round(answers) is :spoiled(silent_drivers, solve_time) {
    if tasks.is_canceled() { return }

    // What spoiled the plan takes effect before the next is made.
    _ = @handle_messages()
    @print_notices(@now())

    now = @read_ahead()
    :routing(round, _) = edit @phase else panic("the round is still open")
    @market.leave_out_lapsing(edit round, silent_drivers, solve_time, now)
  }
}

// Makes one plan, and closes the round with it unless it was spoiled meanwhile.
fn Dispatcher.try_to_close_round(edit self, answers: [Answer]) -> Attempt {
  // A round is only closed with the best plan for these answers, and for the market as it is now.
  claim before Market.close_round(_, solved, policy, _) {
    policy == (old @config).policy
      and (old @phase) is :routing(round, _)
      and (old @market).is_best_plan(round, answers, policy, solved.plan())
  }

  // A driver only spoils a plan by having fallen silent.
  claim if succeeds and result is :spoiled(drivers, _) {
    last Market.silent_drivers returned found and found == drivers
  }

  :routing(round, is_last) = @phase else panic("answers are for a round")
  began = @now()
  gathered = @market.gather(round, answers, @config.policy, began)
  solved = cores.compute(() => gathered.solve()) else return :canceled

  now = @read_ahead()
  silent_drivers = @market.silent_drivers(solved, now)
  if not silent_drivers.is_empty() or @has_unhandled_decline(solved) {
    return :spoiled(silent_drivers, now - began)
  }

  @phase = if is_last { :finished } else { :gathering }
  @market.close_round(solved, @config.policy, now)
  @print_notices(now)
  :closed
}

fn Dispatcher.has_unhandled_decline(self, solved: Solved) -> Bool {
  @unhandled.any(
    message => message is :event(event, _, _) and @market.declines_planned_match(event, solved)
  )
}

// Moves the inbox to `unhandled`, so that a plan can be checked against events that haven't been
// handled. Returns the time, at which the market now knows who is silent.
//
// For that, a position that was read in time breaks its driver's silence at once. One that came too
// late has to wait, since it follows their lapse.
fn Dispatcher.read_ahead(edit self) -> Duration {
  claim every round: Gathered {
    if (old @market).is_ready_for(round) { @market.is_ready_for(round) }
  }

  claim identical(@config, old @config)

  @unhandled.append(queue.drain(inbox))
  for message in @unhandled {
    if message is :event(:position(position), _, read_at)
        and not @market.silences.is_silent(position.driver, read_at) {
      @market.hear_from(position.driver, read_at)
    }
  }

  @now()
}
