// Checks that a matching is the best, in linear time and without trusting the solver.
//
// The solver supplies a price for each person. If every edge's two prices cover its gain, which is
// `reward - cost`, then no matching gains more than the total of all prices, since it uses each
// person at most once. So a matching that gains that total can't be beaten.
import ./matching { Edge, Matching, Problem, is_best, is_matching, total_cost }

pub data Solution { matching: Matching, rider_prices: List<Int>, driver_prices: List<Int> }

pub fn is_certified(problem: Problem, solution: Solution) -> Bool {
  claim if result { is_best(problem.edges, solution.matching) }

  reward = problem.reward()
  if not uses_nobody_twice(problem, solution.matching) { return false }
  if not prices_cover_gains(problem, solution, reward) { return false }

  cost = solution.matching.sum(at => problem.edges[at].cost)
  gain = i128(reward) * solution.matching.size - cost
  if gain != total(solution.rider_prices) + total(solution.driver_prices) { return false }

  prove every other: List<Size> {
    if is_matching(problem.edges, other) {
      other.size < solution.matching.size
        or (other.size == solution.matching.size and cost <= total_cost(problem.edges, other))
    }
  } by {
    if is_matching(problem.edges, other) {
      gain_is_at_most_prices(
        problem.edges, other, solution.rider_prices, solution.driver_prices, reward,
      )
      cost_is_bounded(problem, other, problem.cost_bound())
      cost_is_bounded(problem, solution.matching, problem.cost_bound())
    }
  }

  true
}

// A price grows with the number of riders, so their total grows with its square.
fn total(prices: [Int]) -> i128 {
  claim result == prices.sum()

  var sum: i128 = 0
  for price in prices { sum += price }
  sum
}

fn uses_nobody_twice(problem: Problem, picks: [Size]) -> Bool {
  claim if result { is_matching(problem.edges, picks) }

  var riders = Set<Size>(), drivers = Set<Size>()
  for at in picks {
    edge = problem.edges.get(at) else return false
    if not riders.add(edge.rider) or not drivers.add(edge.driver) { return false }
  }

  true
}

spec fn covers(edges: [Edge], rider_prices: [Int], driver_prices: [Int], reward: Int) -> Bool {
  (every price in rider_prices { price >= 0 })
    and (every price in driver_prices { price >= 0 })
    and every edge in edges {
      edge.rider < rider_prices.size
        and edge.driver < driver_prices.size
        and rider_prices[edge.rider] + driver_prices[edge.driver] >= reward - edge.cost
    }
}

fn prices_cover_gains(problem: Problem, solution: Solution, reward: Int) -> Bool {
  claim if result {
    covers(problem.edges, solution.rider_prices, solution.driver_prices, reward)
  }

  solution.rider_prices.size == problem.riders
    and solution.driver_prices.size == problem.drivers
    and solution.rider_prices.all(price => price >= 0)
    and solution.driver_prices.all(price => price >= 0)
    and problem.edges.all(edge => {
      solution.rider_prices[edge.rider] + solution.driver_prices[edge.driver] >= reward - edge.cost
    })
}

// Each person's price pays for at most one match.
proof fn picked_prices_are_at_most_all(people: [Int], prices: [Int]) {
  require every price in prices { price >= 0 }
  require every person in people { 0 <= person < prices.size }
  require every j in 0..people.size {
    every i in 0..j { people[i] != people[j] }
  }

  claim people.sum(person => prices.get(person) else 0) <= prices.sum()
  decreases people.size

  if people.last() is some(last) {
    spec others = people[..people.size - 1]
    spec unspent = prices.with_item_at(last, 0)
    picked_prices_are_at_most_all(others, unspent)
  }
}

proof fn gain_is_at_most_prices(
  edges: [Edge],
  picks: [Size],
  rider_prices: [Int],
  driver_prices: [Int],
  reward: Int,
) {
  require is_matching(edges, picks), covers(edges, rider_prices, driver_prices, reward)
  claim reward * picks.size - total_cost(edges, picks) <= rider_prices.sum() + driver_prices.sum()

  spec riders = picks.map(at => Int(edges.get(at)?.rider else 0))
  spec drivers = picks.map(at => Int(edges.get(at)?.driver else 0))
  picked_prices_are_at_most_all(riders, rider_prices)
  picked_prices_are_at_most_all(drivers, driver_prices)
  prove every n in 0..=picks.size {
    reward * n - total_cost(edges, picks[..n])
      <= riders[..n].sum(person => rider_prices.get(person) else 0)
        + drivers[..n].sum(person => driver_prices.get(person) else 0)
  }
}

// This is why one more match always outweighs a difference in cost.
proof fn cost_is_bounded(problem: Problem, picks: [Size], bound: Int) {
  require is_matching(problem.edges, picks), bound >= 0
  require every edge in problem.edges { -bound <= edge.cost <= bound }
  claim -(problem.riders * bound) <= total_cost(problem.edges, picks) <= problem.riders * bound

  pigeonhole_in_range(picks, at => problem.edges.get(at)?.rider else 0, 0, problem.riders)
  sum_bounds(picks, at => problem.edges.get(at)?.cost else 0, -bound, bound)
}
