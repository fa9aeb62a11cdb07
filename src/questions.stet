// What a round asks the routing service, and what it hears back.
import json { Json }
import ./batches { Seconds }
import ./places { Place }

// How long would each of these cars take to reach this pickup?
pub data Question is Json { from: List<Place>, to: Place }

pub type Answer =
  | times(List<Seconds?>)  // one for each car, which is none if it has no route
  | failed(Text)           // the call was made, and gave nothing usable in time
  | not_asked              // the service's limit left no room for it in this round

pub fn first_failure(answers: [Answer]) -> Text? {
  :failed(reason) = try answers.first_where(answer => answer is :failed(_)) else return none
  reason
}
