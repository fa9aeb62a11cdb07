import random
import ./problems { best_score, problem_of, random_problem, score }

fn picks(entries: [(Size, Size, Int)]) -> List<Size> {
  problem = problem_of(entries)
  solve(problem, problem.reward()).matching
}

test "nobody is matched if there are no edges" { expect picks([]) == [] }

test "a rider gives up the nearest car if that saves another rider more" {
  expect picks([(0, 0, 60), (0, 1, 70), (1, 0, 65), (1, 1, 400)]) == [1, 2]
}

test "one more match is worth any cost" {
  expect picks([(0, 0, -9000), (0, 1, 9000), (1, 0, 9000)]) == [1, 2]
}

test "a scarce driver goes to the cheapest rider, wherever they are in the list" {
  expect picks([(0, 0, 50), (1, 0, 20), (2, 0, 30)]) == [1]
}

test "it does as well as trying every matching" (seed: u32) {
  var rng = random.new(seed)
  for _ in 0..10 {
    problem = random_problem(edit rng, 6, 18)
    expect score(problem, solve(problem, problem.reward()).matching) == best_score(problem.edges)
  }
}
