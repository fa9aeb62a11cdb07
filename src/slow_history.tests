// Plays random logs, and checks each request's fate against a slow model that's written from the
// rules in README.md and NOTES.md. The model looks at everybody in every half second, and holds
// every round. It has no market, but it chooses a round's cars and solves it as the worker does,
// since several plans may be the best. audit.tests checks those two steps.
import format
import random
import ./batches { Batch, BatchRider, PickupTime, Seconds }
import ./events { ByDriver, ByRider, Position }
import ./fates { Fate, Pickup }
import ./history { Settings }
import ./logs { Entry, EventLog, Logged, Ride }
import ./market { Policy }
import ./people { DriverId, RiderId }
import ./places { Place }
import ./shortlists { Reach, shortlists }
import ./stories { at_block }

const tick = 500ms

type Stage = offered | fetching | carrying

// `ends` is when this stage does.
data Job { rider: Size, offered_at: Duration, seconds: Int, stage: Stage, ends: Duration }

data ModelCar {
  driver: DriverId,
  place: Place,
  heard: Duration,
  weight: Int = 0,
  job: Job? = none,
  has_signed_off: Bool = false,
}

data ModelRider {
  ride: Ride,
  asked_at: Duration,
  weight: Int = 0,
  barred: List<DriverId> = [],
  left_by: List<DriverId> = [],
  fate: Fate = :unserved,
}

type Model {
  settings: Settings,
  now: Duration = 0s,
  riders: List<ModelRider> = [],
  // These are in the order that they signed on.
  cars: List<ModelCar> = [],
  // A decline is sent even if its offer has ended.
  declines: List<(Duration, Size, DriverId)> = [],
}

// Every place is on the equator, at a whole number of blocks.
fn meters(from: Place, to: Place) -> F64 {
  ((from.lon - to.lon).abs() * 1000.0).round() * 111.194927
}

fn Model.drive(self, from: Place, to: Place) -> Int {
  (meters(from, to) / F64(@settings.speed)).round().to_int() else panic("it's finite")
}

fn Model.waiting(self) -> List<Size> {
  List
    .filled_by(@riders.size, at => Size(at))
    .filter(at => @riders[at].fate is :unserved and @cars.all(car => car.job?.rider != at))
}

fn Model.free(self) -> List<Size> {
  List.filled_by(@cars.size, at => Size(at)).filter(at => @cars[at].job is none)
}

fn Model.choices(self, rider: Size) -> List<Size> {
  @free().filter(at => {
    not @riders[rider].barred.has(@cars[at].driver)
      and meters(@cars[at].place, @riders[rider].ride.at)
        <= F64(@settings.policy.reach.radius_meters)
  })
}

fn Model.turn_down(edit self, car: Size, rider: Size) {
  @cars[car].job = none
  @cars[car].weight = 0
  @riders[rider].weight += @settings.policy.rider_weight
  @riders[rider].barred.push(@cars[car].driver)
}

fn Model.advance(edit self) {
  for (due, rider, driver) in copy @declines {
    if due != @now { continue }
    @riders[rider].barred.push(driver)
    if @cars.find_where(car => car.driver == driver and car.job?.rider == rider) is some(car) {
      @turn_down(car, rider)
    }
  }

  for car in 0..@cars.size {
    while @cars[car].job?.ends == @now { @end_stage(car) }
  }

  @cars.retain(car => not car.has_signed_off or car.job is not none)
}

fn Model.end_stage(edit self, car: Size) {
  job = copy @cars[car].job else panic("it has a stage to end")
  ride = copy @riders[job.rider].ride
  match job.stage {
    :offered => if @now - job.offered_at == @settings.policy.offer_time {
      @turn_down(car, job.rider)
    } else {
      @cars[car].job = Job { ..job, stage: :fetching, ends: @now + 1s * job.seconds }
    }
    :fetching => {
      wait_ms = (@now - @riders[job.rider].asked_at).ms()
      @riders[job.rider].fate = :served(Pickup { wait_ms, seconds: job.seconds })
      @cars[car].job = Job { ..job, stage: :carrying, ends: @now + 1s * @drive(ride.at, ride.to) }
    }
    :carrying => @cars[car] = ModelCar { ..@cars[car], place: ride.to, weight: 0, job: none }
  }
}

fn Model.obey(edit self, event: Logged) {
  match event {
    :request(ride) => @riders.push(ModelRider { ride, asked_at: @now })
    :position(new) => if @cars.find_where(car => car.driver == new.driver) is some(at) {
      @cars[at].heard = @now
      @cars[at].has_signed_off = false
    } else {
      @cars.push(ModelCar { driver: new.driver, place: new.at, heard: @now })
    }
    :cancel(by) => {
      at = @riders.find_where(rider => rider.ride.rider == by.rider and rider.fate is :unserved)
        else return
      @riders[at].fate = :canceled
      for edit car in @cars {
        if car.job?.rider == at { car.job = none }
      }
    }
    :offline(by) => {
      at = @cars.find_where(car => car.driver == by.driver) else return
      if @cars[at].job?.stage == :carrying {
        @cars[at].has_signed_off = true
        return
      }

      gone = @cars.remove(at)
      edit rider = @riders[(gone.job else return).rider]
      rider.weight += @settings.policy.rider_weight
      rider.left_by.push(by.driver)
      if rider.left_by.count(each => each == by.driver) == 2 { rider.barred.push(by.driver) }
    }
  }
}

fn Model.lapse(edit self) {
  silence = @settings.policy.silence else return
  for car in copy @cars {
    is_on_trip = car.job is some(job) and job.stage is not :offered
    if @now - car.heard >= silence and not is_on_trip {
      @obey(:offline(ByDriver { driver: car.driver }))
    }
  }
}

fn Model.offer(edit self, rider: Size, car: Size) {
  ride = copy @riders[rider].ride
  driver = copy @cars[car].driver
  var lasts = @settings.policy.offer_time
  if ride.declined_by.has(driver) {
    @declines.push((@now + @settings.reply_time, rider, driver))
  } else if not ride.ignored_by.has(driver) {
    lasts = min(lasts, @settings.reply_time)
  }

  seconds = @drive(@cars[car].place, ride.at)
  @cars[car].job = Job { rider, offered_at: @now, seconds, stage: :offered, ends: @now + lasts }
}

fn Model.send_nearest_cars(edit self) {
  for rider in @waiting() {
    choices = @choices(rider)
    car = choices.min_by(at => meters(@cars[at].place, @riders[rider].ride.at)) else continue
    @offer(rider, car)
  }
}

fn Model.hold_round(edit self) {
  (waiting, free) = (@waiting(), @free())
  lists = shortlists(
    waiting.map(at => @riders[at].ride.at),
    free.map(at => @cars[at].place),
    @settings.policy.reach,
    (rider, car) => not @riders[waiting[rider]].barred.has(@cars[free[car]].driver),
    (_, _) => none,
  )
  batch = Batch {
    riders: waiting.map(at => BatchRider { weight: @riders[at].weight, held: 0s }),
    driver_weights: free.map(at => @cars[at].weight),
    times: lists.flat_map(list => list.drivers.map(car => PickupTime {
      rider: list.rider,
      driver: car,
      seconds: Seconds(@drive(@cars[free[car]].place, @riders[waiting[list.rider]].ride.at)),
    })),
  }

  for at in batch.best().matching {
    @offer(waiting[batch.times[at].rider], free[batch.times[at].driver])
  }

  for rider in @waiting() { @riders[rider].weight += @settings.policy.rider_weight }
  for car in @free() {
    if batch.times.any(time => free[time.driver] == car) {
      @cars[car].weight += @settings.policy.driver_weight
    }
  }
}

fn Model.is_idle(self) -> Bool {
  @cars.all(car => car.job is none) and @waiting().all(rider => @choices(rider).is_empty())
}

fn slow_play(log: EventLog, settings: Settings, window: Duration?) -> List<Fate> {
  var model = Model { settings }
  while log.entries.any(entry => entry.ms >= model.now.ms()) or not model.is_idle() {
    model.advance()
    model.lapse()
    for entry in log.entries {
      if entry.ms != model.now.ms() { continue }
      model.obey(entry.event.value)
      model.lapse()
    }

    match window {
      none => model.send_nearest_cars()
      some(period) => if model.now > 0s and model.now % period == 0s { model.hold_round() }
    }

    model.now += tick
  }

  model.riders.map(rider => rider.fate)
}

// ## Random logs

// `pause` is the chance that time passes between two lines.
data Town { lines: Int, drivers: Int, blocks: Int, pause: F64 }

fn random_log(edit rng: random.Rng, town: Town) -> EventLog {
  var log = EventLog.new(), now = tick * rng.below(12)
  drivers = List.filled_by(town.drivers, n => DriverId("d{n}"))
  for _ in 0..town.lines {
    if rng.chance(town.pause) { now += tick * rng.between(1, 12) }
    driver = drivers[rng.below(drivers.size)]
    at = at_block(rng.below(town.blocks))
    event: Logged = match rng.below(10) {
      0..=4 => :request(Ride {
        rider: RiderId("r{log.rides.size}"),
        at,
        to: at_block(rng.below(town.blocks)),
        declined_by: drivers.filter(_ => rng.chance(0.15)),
        ignored_by: drivers.filter(_ => rng.chance(0.15)),
      })
      5..=7 => :position(Position { driver, at })
      8 => :cancel(ByRider { rider: RiderId("r{log.rides.size - rng.below(6)}") })
      else => :offline(ByDriver { driver })
    }

    log.add(Entry { ms: now.ms(), event: format.Flat(event) })
  }

  log
}

fn check_town(seed: u32, town: Town, silence: Duration? = none) {
  var rng = random.new(seed)
  log = random_log(edit rng, town)
  settings = Settings {
    policy: Policy {
      reach: Reach { candidates: rng.between(1, 4), radius_meters: 500 * rng.between(1, 6) },
      offer_time: tick * rng.between(3, 12),
      rider_weight: rng.below(4),
      driver_weight: rng.below(4),
      silence,
    },
    speed: 100 * rng.between(1, 4),
    reply_time: tick * rng.between(1, 4),
  }

  windows: List<Duration?> = [none, tick, tick * rng.between(2, 12)]
  for window in windows {
    expect history.play(log, settings, window) == slow_play(log, settings, window)
  }
}

test "every request has the model's fate, in a small town" (seed: u32) {
  check_town(seed, Town { lines: 60, drivers: 5, blocks: 20, pause: 0.4 })
}

test "every request has the model's fate, when a crowd waits for a few cars" (seed: u32) {
  check_town(seed, Town { lines: 120, drivers: 7, blocks: 30, pause: 0.05 })
}

type Ticks = Int where 1 <= it <= 60

test "every request has the model's fate, when drivers fall silent" (seed: u32, ticks: Ticks) {
  check_town(seed, Town { lines: 80, drivers: 5, blocks: 20, pause: 0.3 }, tick * ticks)
}
