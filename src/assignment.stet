// Splits a problem into its connected clusters, solves each, and checks the whole.
import graph
import ./certificate { Solution, is_certified }
import ./hungarian
import ./matching { Edge, Matching, Problem, is_best }

pub data Assignment { matching: Matching, clusters: Size }

// `riders` and `drivers` hold numbers from the whole problem, whose positions here are their
// numbers in the cluster. `positions` says where each edge is in the whole problem.
type Cluster {
  riders: Set<Size> = Set(),
  drivers: Set<Size> = Set(),
  edges: List<Edge> = [],
  positions: List<Size> = [],
  solution: Solution? = none,
}

pub fn assign(problem: Problem) -> Assignment {
  claim is_best(problem.edges, result.matching)

  var clusters = split(problem)
  reward = problem.reward()
  for edit cluster in clusters { cluster.solve(reward) }
  solution = join(problem, clusters)
  if not is_certified(problem, solution) { panic("the solver's matching isn't the best") }

  Assignment { matching: solution.matching, clusters: clusters.size }
}

// Someone who has no edges is in no cluster.
fn split(problem: Problem) -> List<Cluster> {
  var connected = graph.UnionFind.new()
  for edge in problem.edges {
    _ = connected.union(edge.rider, problem.riders + edge.driver)
  }

  var by_root = Map<Size, Cluster>()
  for at, edge in problem.edges {
    by_root.get_or_insert_by(connected.find(edge.rider), () => Cluster {}).add(at, edge)
  }

  by_root.values()
}

fn Cluster.add(edit self, position: Size, edge: Edge) {
  rider = number_in(edit @riders, edge.rider)
  driver = number_in(edit @drivers, edge.driver)
  @edges.push(Edge { rider, driver, cost: edge.cost })
  @positions.push(position)
}

fn number_in(edit people: Set<Size>, person: Size) -> Size {
  people.add(person)
  people.position(person) else panic("the person was just added")
}

fn Cluster.solve(edit self, reward: Int) {
  // allow(slow-guard): one pass over the edges is little beside solving them.
  problem = Problem { riders: @riders.size, drivers: @drivers.size, edges: @edges }
  @solution = hungarian.solve(problem, reward)
}

fn join(problem: Problem, clusters: [Cluster]) -> Solution {
  var whole = Solution {
    matching: [],
    rider_prices: List.filled(problem.riders, 0),
    driver_prices: List.filled(problem.drivers, 0),
  }

  for cluster in clusters {
    part = cluster.solution else panic("every cluster was solved")
    for at in part.matching { whole.matching.push(cluster.positions[at]) }
    for at, price in part.rider_prices { whole.rider_prices[cluster.riders.key_at(at)] = price }
    for at, price in part.driver_prices { whole.driver_prices[cluster.drivers.key_at(at)] = price }
  }

  whole.matching.sort()
  whole
}
