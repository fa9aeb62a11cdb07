// The assignment problem that a round has to solve. Riders and drivers are numbered from 0.

// A rider and a driver who may be matched, and what that match would cost.
pub data Edge { rider: Size, driver: Size, cost: Int }

pub data Problem { riders: Size, drivers: Size, edges: List<Edge> }
  where every edge in edges { edge.rider < riders and edge.driver < drivers }

// A matching is a list of positions in `edges`.
pub type Matching = List<Size>

// What a match is worth, before its cost. It's more than any two matchings' costs can differ by, so
// the matching with the greatest total worth has the most matches, and is the cheapest of those.
pub fn Problem.reward(self) -> Int {
  var dearest = 0
  for edge in @edges { dearest = max(dearest, edge.cost.abs()) }
  2 * @riders * dearest + 1
}
