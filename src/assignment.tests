import random
import ./problems { best_score, problem_of, random_problem, score }

test "people who share no edge are in different clusters" {
  problem = problem_of([(0, 3, 10), (4, 0, 10), (2, 3, 5), (4, 1, 7)])
  expect assign(problem) == Assignment { matching: [2, 3], clusters: 2 }
}

test "an empty problem has no clusters" {
  expect assign(problem_of([])) == Assignment { matching: [], clusters: 0 }
}

test "solving by clusters does as well as trying every matching" (seed: u32) {
  var rng = random.new(seed)
  problem = random_problem(edit rng, 10, 14)
  expect score(problem, assign(problem).matching) == best_score(problem.edges)
}

test "one last rider can move a thousand others along" {
  var entries = List<(Size, Size, Int)>()
  for rider in 0..1000 {
    entries.extend([(rider, rider, 0), (rider, rider + 1, 86_400)])
  }

  entries.push((1000, 0, 86_400))
  problem = problem_of(entries)
  expect score(problem, assign(problem).matching).matches == 1001
}
