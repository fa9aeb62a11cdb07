import sim
import ./stories { at_block }

const two_a_second = Limits { calls_per_second: 2, calls_at_once: 1, time_limit: 500ms }

// Plays rounds 400 ms apart, each with this many questions about two cars.
fn answers_to(rounds: [Size], take replies: List<web.SendResult>) -> List<List<Answer>> {
  sim.set_max_delay(0ms)
  question = Question { from: [at_block(1), at_block(2)], to: at_block(0) }
  var left = rounds.reversed(), answers = List<List<Answer>>()
  with Http = web.FakeHttp { replies } {
    serve(
      web.site("http://routing.example"),
      two_a_second,
      () => {
        _ = tasks.sleep(400ms)
        List.filled(try left.pop(), question)
      },
      round => answers.push(round),
    )
  }

  answers
}

fn good_reply() -> web.SendResult { web.reply(200, `{"seconds":[40,null]}`) }

test "the limit holds across rounds, and what doesn't fit isn't asked" {
  known = Answer.times([40, none])
  expect answers_to([3, 1, 1], List.filled(3, good_reply()))
    == [[known, known, :not_asked], [:not_asked], [known]]
}

test "a reply that can't be trusted gives no times, and spoils no other call" {
  bad = each(
    web.reply(500),
    web.reply(200, "<html>"),
    web.reply(500, `{"seconds":[40,null]}`),
    web.reply(200, `{"seconds":[40]}`),
    web.reply(200, `{"seconds":[40,50,60]}`),
    web.reply(200, `{"seconds":[40,-1]}`),
  )
  expect answers_to([2], [bad, good_reply()])[0] is [:failed(_), :times(_)]
}

test "after a 429, nothing is asked for a second" {
  expect answers_to([2, 1, 1], [web.reply(429), good_reply()])
    == [[:not_asked, :not_asked], [:not_asked], [:times([40, none])]]
}

// A round gives up at once if no turn will come in its 500 ms. So in a pause of 3 s, the rounds at
// 0.4 s to 2.4 s are quiet, and the one at 2.8 s waits for its turn.
test "after a 429, nothing is asked until its Retry-After, or for a second if that's unreadable" {
  (retry_after, quiet_rounds) = each(("0", 0), ("3", 6), ("30", 73), ("soon", 1))
  too_many = web.reply(429, headers: [("retry-after", retry_after)])
  answers = answers_to(List.filled(quiet_rounds + 2, 1), [too_many, good_reply()])
  expect answers.find_where(round => round != [:not_asked]) == quiet_rounds + 1
}
