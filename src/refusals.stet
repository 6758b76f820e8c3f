// Why a request is refused, and how that's sent.
import error
import json { Json }
import server/http

pub table Reason  | status: u16 | message: Literal {
  unknown_lineage | 400         | "The elder hasn't recorded this lineage."
  unknown_place   | 400         | "This place isn't recorded."
  same_place      | 400         | "A road joins two different places."
}

// `about` has the ids of the records that are at fault.
pub fn refusal(reason: Reason, about: [Text] = []) -> error.Error {
  failure = error.with_code(error.new(reason.status), error.code_of(reason.name))
  error.with_sentence(failure, reason.message, about.map(id => ("about", copy id)))
}

data Refused is Json { error: Text, message: Text, about: List<Text> }

pub fn error_response(request: http.Request, failure: error.Error) -> http.Response {
  (message, values) = failure.sentence() else return http.coded_errors(request, failure)
  body = Refused { error: failure.code, message, about: values.map(((_, id)) => id) }
  http.json(failure.status, json.encode(body))
}
