// Why a request is refused, and how that's sent.
import error
import json { Json }
import server/http

pub table Reason       | status: u16 | message: Literal {
  unknown_lineage      | 400         | "The elder hasn't recorded this lineage."
  unknown_place        | 400         | "This place isn't recorded."
  same_place           | 400         | "A road joins two different places."
  unknown_patron       | 400         | "The elder hasn't recorded this patron."
  bad_lineage_count    | 400         | "A ceremony needs 1 to 12 lineages, counting the patron's."
  bad_length           | 400         | "A ceremony ends after it starts, and within 14 days."
  bad_absence          | 400         | "An absence ends after it starts, and within 366 days."
  has_begun            | 400         | "The ceremony has already begun."
  unknown_engagement   | 404         | "There's no such engagement."
  closed               | 409         | "This engagement was withdrawn or given up."
  not_waiting          | 409         | "This invitation isn't waiting for a party."
  too_late             | 409         | "A party can no longer get there from home in time."
  out_of_date          | 409         | "Things have changed since this was proposed. Ask for the proposals again."
  is_over              | 409         | "The ceremony is over."
  needs_elder          | 403         | "Only the elder can change or give up a confirmed engagement."
  changes_departure    | 403         | "Only the elder can change a place in a way that alters whether a confirmed party has set out."
  unknown_performer    | 400         | "The elder hasn't recorded this performer."
  lineage_not_required | 400         | "The ceremony doesn't require this lineage."
  seated_twice         | 400         | "A person has one place as a singer, a musician or the learner, and the learner doesn't recite."
  does_not_sing        | 409         | "A party would have a singer who isn't recorded as singing."
  does_not_play        | 409         | "A party would have a musician who isn't recorded as playing."
  no_reciter           | 400         | "A party needs a reciter for each required lineage."
  not_recognized       | 409         | "A party would have a reciter whom the elder doesn't recognize for that lineage."
  double_booked        | 409         | "Someone would be expected at two ceremonies, without time to travel between them."
  absent               | 409         | "Someone would be given a place or a duty at a ceremony for which they're absent."
  id_in_use            | 409         | "This id belongs to another performer's absence."
  diary_full           | 409         | "The diary already has 500 ceremonies to come."
}

// `about` has the ids of the records that are at fault.
pub fn refusal(reason: Reason, about: [Text] = []) -> error.Error {
  failure = error.with_code(error.new(reason.status), error.code_of(reason.name))
  error.with_sentence(failure, reason.message, about.map(id => ("about", copy id)))
}

data Refused is Json { error: Text, message: Text, about: List<Text> }

pub fn error_response(request: http.Request, failure: error.Error) -> http.Response {
  // The library's failures can have sentences too, but their values aren't ids.
  sentence = if Reason.from_name(failure.code) is none { none } else { failure.sentence() }
  (message, values) = sentence else return http.coded_errors(request, failure)
  body = Refused { error: failure.code, message, about: values.map(((_, id)) => id) }
  http.json(failure.status, json.encode(body))
}
