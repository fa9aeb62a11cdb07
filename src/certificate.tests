import random
import ./hungarian
import ./problems { problem_of, random_problem }

test "the solver's answers pass, on problems too large to try every matching" (seed: u32) {
  var rng = random.new(seed)
  problem = random_problem(edit rng, 60, 300)
  expect is_certified(problem, hungarian.solve(problem, problem.reward()))
}

test "a matching that is dearer, smaller, shares a person or has no such edge is refused" {
  problem = problem_of([(0, 0, 60), (0, 1, 70), (1, 0, 65), (1, 1, 400)])
  solution = hungarian.solve(problem, problem.reward())
  expect is_certified(problem, solution)

  wrong: List<Matching> = [[0, 3], [0], [], [0, 2], [0, 1], [1, 4]]
  for matching in wrong {
    expect not is_certified(problem, Solution { ..solution, matching })
  }
}

test "prices that add up but don't cover every edge are refused" {
  problem = problem_of([(0, 0, 5), (0, 1, 1)])
  rider_prices: List<Int> = [problem.reward() - 5]
  expect not is_certified(problem, Solution { matching: [0], rider_prices, driver_prices: [0, 0] })
}
