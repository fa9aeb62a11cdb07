// The Hungarian method, for sparse problems. An edge gains `reward - cost`, and everyone has a
// price of at least 0. An edge's slack is its two prices less its gain. No slack is ever negative,
// a matched edge has none, and whoever is unmatched has a price of 0.
//
// Riders are added one at a time. Each starts a shortest-path search, by slack, for a chain of
// riders who swap drivers. The chain ends at a free driver, or at a rider who goes without.
import ./certificate { Solution }
import ./matching { Problem }

type Rider { edges: List<Size> = [], price: Int = 0, matched_edge: Size? = none }

// `reached` is the shortest way to this driver that the current search has found.
type Driver { price: Int = 0, rider: Size? = none, reached: Step? = none }

data Step { distance: Int, edge: Size }

type ChainEnd = free_driver(Size) | dropped_rider(Size)

type Search {
  frontier: Heap<Step> = Heap(),
  // The riders that it has passed through, and the distance to each.
  visited: List<(Size, Int)> = [],
  // The best end so far, and the distance to it.
  end: ChainEnd,
  length: Int,
}

type Solver { problem: read Problem, reward: Int, riders: List<Rider>, drivers: List<Driver> }

fn is_nearer(a: Step, b: Step) -> Bool { a.distance < b.distance }

// Finds the matching with the greatest gain, and the prices which show that it is.
pub fn solve(problem: Problem, reward: Int) -> Solution {
  var solver = Solver {
    problem,
    reward,
    riders: List.filled(problem.riders, Rider {}),
    drivers: List.filled(problem.drivers, Driver {}),
  }

  for at, edge in problem.edges { solver.riders[edge.rider].edges.push(at) }
  for rider in 0..problem.riders { solver.add_rider(rider) }

  Solution {
    matching: solver.riders.filter_map(rider => rider.matched_edge),
    rider_prices: solver.riders.map(rider => rider.price),
    driver_prices: solver.drivers.map(driver => driver.price),
  }
}

fn Solver.slack(self, at: Size) -> Int {
  edge = @problem.edges[at]
  @riders[edge.rider].price + @drivers[edge.driver].price - (@reward - edge.cost)
}

fn Solver.add_rider(edit self, rider: Size) {
  least_slack = @riders[rider].edges.map(at => @slack(at)).min() else return
  @riders[rider].price = max(-least_slack, 0)

  search = @find_chain(rider)
  @reprice(search)
  @swap_along(search.end)
  for (visited, _) in search.visited {
    for at in @riders[visited].edges { @drivers[@problem.edges[at].driver].reached = none }
  }
}

fn Solver.find_chain(edit self, start: Size) -> Search {
  var search = Search { end: :dropped_rider(start), length: @riders[start].price }
  @visit(edit search, start, 0)
  while search.frontier.pop(is_nearer) is some(step) and step.distance < search.length {
    driver = @drivers[@problem.edges[step.edge].driver]
    if driver.reached == step and driver.rider is some(rider) {
      @visit(edit search, rider, step.distance)
    }
  }

  search
}

fn Solver.visit(edit self, edit search: Search, rider: Size, distance: Int) {
  search.visited.push((rider, distance))
  search.consider(:dropped_rider(rider), distance + @riders[rider].price)
  for at in @riders[rider].edges {
    step = Step { distance: distance + @slack(at), edge: at }
    number = @problem.edges[at].driver
    edit driver = @drivers[number]
    if driver.reached is some(earlier) and not is_nearer(step, earlier) { continue }

    driver.reached = step
    if driver.rider is none {
      search.consider(:free_driver(number), step.distance)
    } else {
      search.frontier.push(step, is_nearer)
    }
  }
}

fn Search.consider(edit self, end: ChainEnd, length: Int) {
  if length < @length {
    @end = end
    @length = length
  }
}

// Takes the slack out of the chain, by moving price from each visited rider to their driver.
fn Solver.reprice(edit self, search: Search) {
  for (rider, distance) in search.visited {
    @riders[rider].price -= search.length - distance
    if @riders[rider].matched_edge is some(at) {
      @drivers[@problem.edges[at].driver].price += search.length - distance
    }
  }
}

// Works back from the chain's end, giving each spare driver to the rider who reached them.
fn Solver.swap_along(edit self, end: ChainEnd) {
  var spare = match end {
    :free_driver(driver) => driver
    :dropped_rider(rider) => @problem.edges[@riders[rider].matched_edge.take() else return].driver
  }

  loop {
    step = @drivers[spare].reached else panic("the search reached every driver in its chain")
    rider = @problem.edges[step.edge].rider
    @drivers[spare].rider = rider
    given_up = replace(edit @riders[rider].matched_edge, step.edge) else return
    spare = @problem.edges[given_up].driver
  }
}
