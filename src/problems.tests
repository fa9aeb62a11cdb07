// Problems for tests to solve, and a slow model that solves them by trying everything.
import random
import ./matching { Edge, Problem }

// Each entry is a rider, a driver and a cost.
pub fn problem_of(entries: [(Size, Size, Int)]) -> Problem {
  edges = entries.map(((rider, driver, cost)) => Edge { rider, driver, cost })
  Problem {
    riders: edges.map(edge => edge.rider + 1).max() else 0,
    drivers: edges.map(edge => edge.driver + 1).max() else 0,
    edges,
  }
}

// Costs are from a range that's often narrow, so that there are ties, and may be negative.
pub fn random_problem(edit rng: random.Rng, max_side: Size, max_edges: Size) -> Problem {
  riders = rng.between(1, max_side)
  drivers = rng.between(1, max_side)
  spread = if rng.chance(0.5) { 2 } else { 900 }
  edges = List.filled_by(rng.between(0, max_edges), _ => Edge {
    rider: rng.below(riders),
    driver: rng.below(drivers),
    cost: rng.between(-spread, spread),
  })

  Problem { riders, drivers, edges }
}

pub data Score { matches: Int, cost: Int }

// Fails the test if the matching uses anyone twice.
pub fn score(problem: Problem, picks: [Size]) -> Score {
  edges = picks.map(at => problem.edges[at])
  expect Set.of(edges.map(edge => edge.rider)).size == edges.size
  expect Set.of(edges.map(edge => edge.driver)).size == edges.size
  Score { matches: edges.size, cost: edges.sum(edge => edge.cost) }
}

// The most matches, and then the lowest cost, with the first edge and without it.
pub fn best_score(edges: [Edge]) -> Score {
  first = edges.first() else return Score { matches: 0, cost: 0 }
  without = best_score(edges[1..])
  rest = best_score(edges.filter(edge => edge.rider != first.rider and edge.driver != first.driver))
  using = Score { matches: rest.matches + 1, cost: rest.cost + first.cost }
  if (using.matches, -using.cost) > (without.matches, -without.cost) { using } else { without }
}
