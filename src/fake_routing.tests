// The routing service that the tests of the whole worker call.
import json
import server/scenarios { FakeResponse, PeerRequest, Peers }
import ./places { Place }
import ./questions { Question }

pub data Call { at: Moment, question: Question }

pub type Streets =
  | by_block        // a car takes 10 s for each block along the equator
  | all_42_seconds  // every car takes 42 s
  // cars here, to four places, take 42 s, and the rest get null
  | open_only_at(latitudes: List<Text>)

pub shared type RoutingService {
  pub streets: Streets = :by_block,
  pub delay_ms: Int = 0,
  pub status: Int = 200,
  // Each of these has one call about that pickup get a 500.
  pub errors_at: List<Place> = [],
  pub calls: List<Call> = [],
}

pub RoutingService is Peers {
  fn respond(edit self, call: PeerRequest) -> FakeResponse {
    expect call.route == ["POST", "pickup-times"]
    question = json.try_decode<Question>(call.body) else panic("the worker sends questions")
    @calls.push(Call { at: call.at, question })
    if @errors_at.find(question.to) is some(at) {
      @errors_at.remove(at)
      return FakeResponse { status: 500 }
    }

    seconds = question.from.map(car => @streets.seconds(car, question.to))
    FakeResponse {
      status: @status,
      body: "\{\"seconds\":{json.encode(seconds)}\}",
      delay_ms: @delay_ms,
    }
  }
}

fn Streets.seconds(self, car: Place, pickup: Place) -> Int? {
  match self {
    :by_block =>
      ((car.lon - pickup.lon).abs() * 10_000.0).round().to_int() else panic("it's finite")
    :all_42_seconds => 42
    :open_only_at(latitudes) => if latitudes.has(car.lat.to_fixed(4)) { 42 } else { none }
  }
}
