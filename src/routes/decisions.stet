// The elder's decisions about who goes where, and what is given up.
import json { Json }
import server/http { Request, Response, Staff }
import server/verbs { Verbs }
import ../booking
import ../diary
import ../engagements { Decision, EngagementId, Party, Signature }
import ../state { database }
import ./views

pub fn add_routes(edit router: http.Router<Text>) { router.write("POST /decisions", decide) }

data DecisionBody is Json {
  parties: Map<EngagementId, Party> = Map(),
  give_up: List<EngagementId> = [],
}

fn decide(elder: Staff<Text>, request: Request, body: DecisionBody) -> Response {
  database.write(request, elder, (state, tx) => {
    decision = Decision { parties: body.parties, give_up: body.give_up }
    diary.decide(edit state, decision, Signature { by: tx.user_id, at: tx.now })
    booking.book_waiting(edit state, tx.now)
    changed = decision.parties.keys() + decision.give_up
    http.json_of(200, changed.map(id => views.engagement(state, id, tx.now)))
  })
}
