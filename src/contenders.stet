// Leaves out of a replay's round the people who can make no difference to it. When cars are short,
// thousands of riders may be in reach of the one or two that are free, and a round among them all
// would be slow.
part of nearby

// Both are in order: the riders of request, and the drivers of signing on.
pub data Contenders { riders: List<Size>, drivers: List<DriverId> }

// Those who are left have the same shortlists as in the whole round, and their best plan is one of
// its best. `cost` is of matching a rider with a car at that point, apart from the car's weight.
pub fn Nearby.contenders(self, cost: fn(Size, Point) -> Int) -> Contenders {
  cars = @cars.filter((ticket, point) => @riders_for(ticket).is_near(point, @max_gap))
  riders = match @most_matches_if_few(cars) {
    some(most_matches) => @riders_needed(cars, most_matches + 1, cost)
    none => @riders_with_a_car()
  }

  Contenders { riders, drivers: cars.keys.map(ticket => copy @drivers[ticket]) }
}

fn Nearby.riders_with_a_car(self) -> List<Size> {
  @riders.filter((rider, point) => @has_car(rider, point)).keys
}

// No plan has more matches than this. Each car in turn takes any rider who's left. Then every
// pairing that's allowed has a rider or a car from one of those matches, so a plan has at most
// twice as many.
fn Nearby.most_matches_if_few(self, cars: Roster) -> Size? {
  var taken = Set<Size>()
  for at, ticket in cars.keys {
    rider = @riders_for(ticket).first_near(
      cars.points[at],
      @max_gap,
      other => not taken.has(other) and @may_pair(other, ticket),
    ) else continue
    taken.add(rider)
    if not is_worth_thinning(taken.size, @riders.keys.size) { return none }
  }

  2 * taken.size
}

// If n matches can be made, there are at least n cars, and each keeps more than n riders if it has
// them. So n squared riders may well be kept. Once that's all of them, weighing up each pair could
// leave out nobody, and would take far longer than the whole round. Either way, its plan is a best
// one.
fn is_worth_thinning(matches: Size, riders: Size) -> Bool { matches * matches <= riders }

// The riders whom some car needs, given that no plan can match `enough` riders.
fn Nearby.riders_needed(
  self,
  cars: Roster,
  enough: Int,
  cost: fn(Size, Point) -> Int,
) -> List<Size> {
  var needed = Set<Size>(), shortlists = Map<Size, List<Size>>()
  for at, ticket in cars.keys {
    (car, riders) = (cars.points[at], @riders_for(ticket))
    if riders.keys.size <= enough {
      // There are too few for the car to do without any.
      needed.extend(riders.filter((_, point) => point.gap(car) <= @max_gap).keys)
    } else {
      needed.extend(@riders_needed_by(ticket, car, enough, cost, (rider, point) => {
        shortlists
          .get_or_insert_by(rider, () => @nearest_cars(cars, rider, point, @candidates))
          .has(ticket)
      }))
    }
  }

  needed.keys().sorted()
}

// Of the riders who may be offered this car, it needs only:
// - The first `enough`. They can't all reserve other cars, so no later rider reserves this one.
// - Those who have it on their shortlist, unless `enough` earlier ones do too and cost no more. One
//   of those rivals goes without a car in any plan, and would do at least as well.
fn Nearby.riders_needed_by(
  self,
  ticket: Size,
  car: Point,
  enough: Int,
  cost: fn(Size, Point) -> Int,
  is_on_shortlist: fn(Size, Point) -> Bool,
) -> List<Size> {
  riders = @riders_for(ticket)
  var needed = List<Size>(), lowest_costs = List<Int>()
  for at, point in riders.points {
    if point.gap(car) > @max_gap { continue }
    rider = riders.keys[at]
    own_cost = cost(rider, car)
    rivals = lowest_costs.partition_point(other => other <= own_cost)
    if rivals == enough or not @may_pair(rider, ticket) { continue }

    if is_on_shortlist(rider, point) {
      needed.push(rider)
      lowest_costs.insert(rivals, own_cost)
      lowest_costs.truncate(enough)
    } else if needed.size < enough {
      needed.push(rider)
    }
  }

  needed
}
