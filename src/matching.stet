// The assignment problem that a round has to solve. Riders and drivers are numbered from 0.

// A rider and a driver who may be matched, and what that match would cost.
pub data Edge { rider: Size, driver: Size, cost: Int }

pub data Problem { riders: Size, drivers: Size, edges: List<Edge> }
  where every edge in edges { edge.rider < riders and edge.driver < drivers }

// A matching is a list of positions in `edges`.
pub type Matching = List<Size>

// Its edges exist, and no two of them share a rider or a driver.
pub spec fn is_matching(edges: [Edge], picks: [Size]) -> Bool {
  (every at in picks { at < edges.size }) and every j in 0..picks.size {
    every i in 0..j {
      edges[picks[i]].rider != edges[picks[j]].rider
        and edges[picks[i]].driver != edges[picks[j]].driver
    }
  }
}

pub spec fn total_cost(edges: [Edge], picks: [Size]) -> Int {
  picks.sum(at => edges.get(at)?.cost else 0)
}

// No matching has more matches, and none with as many costs less.
pub spec fn is_best(edges: [Edge], picks: [Size]) -> Bool {
  is_matching(edges, picks) and every other: List<Size> {
    if is_matching(edges, other) {
      other.size < picks.size
        or (other.size == picks.size and total_cost(edges, picks) <= total_cost(edges, other))
    }
  }
}

// What a match is worth, before its cost. It's more than any two matchings' costs can differ by, so
// the matching with the greatest total worth has the most matches, and is the cheapest of those.
pub fn Problem.reward(self) -> Int { 2 * @riders * @cost_bound() + 1 }

pub fn Problem.cost_bound(self) -> Int {
  claim result >= 0
  claim every edge in @edges { -result <= edge.cost <= result }

  @edges.map(edge => edge.cost.abs()).max() else 0
}
