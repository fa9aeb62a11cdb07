// Asks the routing service for pickup times, within its limits. README.md describes the call.
import json { Json }
import rate_limit
import tasks
import web
import ./batches { Seconds }
import ./questions { Answer, Question }

pub type CallCount = Int where 1 <= it <= 0x7fff_ffff

// A round begins calls for `time_limit`, and each call then has all of `time_limit` for its reply.
// Cutting a late call short would waste its turn, and count against a rider who did nothing wrong.
pub data Limits { calls_per_second: CallCount, calls_at_once: CallCount, time_limit: Duration }

locked port Turns = rate_limit.Limiter

data Reply is Json { seconds: List<Seconds?> }

// Answers each round's questions in turn, until `next` returns none. The earlier questions are
// asked first, and a call isn't retried, since the next round asks again from fresher positions.
pub fn serve(
  site: web.Site,
  limits: Limits,
  next: fn() -> List<Question>?,
  reply: fn(take List<Answer>),
) {
  api = web.Client { site, timeout: limits.time_limit }
  rate = rate_limit.WindowLimit { n: limits.calls_per_second, per: 1s }
  with Turns = rate_limit.Limiter.new(rate) {
    while next() is some(questions) {
      begin_by = Clock.monotonic() + limits.time_limit
      reply(tasks.map(questions, max_tasks: limits.calls_at_once, question => {
        ask(api, question, begin_by)
      }))
    }
  }
}

fn ask(api: web.Client, question: Question, begin_by: MonotonicTime) -> Answer {
  claim before web.Client.send(_, _, _) { rate_limit.wait_for_turn returned _ }
  claim web.Client.send.calls.size <= 1
  claim before web.Client.send(_, _, request) {
    request.effect is :once and request.max_redirects == 0
  }

  claim if result is :times(times) { times.size == question.from.size }

  time_left = max(begin_by - Clock.monotonic(), 0s)
  tasks.limit_waits(time_left, () => rate_limit.wait_for_turn(Turns)) catch _ { return :not_asked }

  // The call only reads, but `:reads` would resend it, with no turn, if its connection dropped.
  call = web.Request { method: "POST", body: :json(json.encode(question)), effect: :once }
  response = match api.send("/pickup-times", call) {
    :response(response) => response
    other => return :failed(other.describe())
  }

  if response.status == 429 {
    Turns.pause(response.retry_after(Clock.now()) else 1s)
    return :not_asked
  }

  if response.status != 200 { return :failed("status {response.status}") }
  reply = json.decode<Reply>(response.body) catch e { return :failed("a bad reply: {e}") }
  if reply.seconds.size != question.from.size { return :failed("a reply of the wrong length") }
  :times(reply.seconds)
}
