// Proposals for the elder, and the elder's decisions about who goes where and what is given up.
import json { Json }
import server/http { Request, Response, SignedIn, Staff }
import server/verbs { Verbs }
import ../booking
import ../diary
import ../engagements { Decision, EngagementId, Party, Shortage, Signature }
import ../proposals
import ../records { PatronId, PerformerId }
import ../refusals { refusal }
import ../state { database, State }
import ./views

pub fn add_routes(edit router: http.Router<Text>) {
  router.read("GET /engagements/:id/proposals", propose)
  router.write("POST /decisions", decide)
}

// A proposal has a `revision`, so that it can't be approved once it's out of date. A decision that
// the elder writes by hand needs none.
data DecisionBody is Json {
  parties: Map<EngagementId, Party> = Map(),
  give_up: List<EngagementId> = [],
  revision: Int? = none,
}

fn decide(elder: Staff<Text>, request: Request, body: DecisionBody) -> Response {
  // What's applied is what the elder sent, and a proposal only at the revision that it was made
  // for.
  claim before diary.decide(state, decision, _) {
    identical(decision.parties, body.parties)
      and decision.give_up == body.give_up
      and (body.revision is none or body.revision == state.revision)
  }

  database.write(request, elder, (state, tx) => {
    decision = Decision { parties: body.parties, give_up: body.give_up }
    if body.revision is some(revision) {
      is_late = first_departure(state, decision) is some(departure) and departure < tx.now
      if revision != state.revision or is_late { fail refusal(:out_of_date) }
    }

    diary.decide(edit state, decision, Signature { by: tx.user_id, at: tx.now })
    booking.book_waiting(edit state, tx.now)
    http.json_of(200, decision.engagements().map(id => views.engagement(state, id, tx.now)))
  })
}

fn first_departure(state: State, decision: Decision) -> Moment? {
  decision.engagements().map(id => state.atlas.departure(state.engagement(id).ceremony.visit)).min()
}

type Outcome = booked | changed | given_up

// What a proposal would mean for one host.
data Effect {
  engagement: EngagementId,
  host: Text,
  patron: PatronId?,
  outcome: Outcome,
  joining: List<PerformerId>,
  leaving: List<PerformerId>,
  short: Shortage?,
}

fn effect_on(state: State, decision: Decision, id: EngagementId) -> Effect {
  engagement = state.engagement(id)
  before = engagement.party()
  after: read Party? = decision.parties.get(id)
  (were_going, will_go) =
    (before?.people() else Set<PerformerId>(), after?.people() else Set<PerformerId>())
  shortage = after?.shortage(engagement.ceremony)
  Effect {
    engagement: id,
    host: engagement.ceremony.host,
    patron: engagement.ceremony.patron,
    outcome: if after is none { :given_up } else if before is none { :booked } else { :changed },
    joining: will_go.difference(were_going).keys(),
    leaving: were_going.difference(will_go).keys(),
    short: if shortage?.is_empty() == true { none } else { shortage },
  }
}

data Proposal { effects: List<Effect>, decide_by: Moment?, decision: DecisionBody }
data ProposalsView is Json { proposals: List<Proposal>, was_cut_short: Bool }

fn propose(_: SignedIn<Text>, request: Request, id: EngagementId) -> ProposalsView {
  now = Clock.now()
  database.read(request, state => {
    found = proposals.propose(state, id, now)
    ways = found.ways.map(way => Proposal {
      effects: way.engagements().map(other => effect_on(state, way, other)),
      decide_by: first_departure(state, way),
      decision: DecisionBody {
        parties: way.parties,
        give_up: way.give_up,
        revision: state.revision,
      },
    })

    ProposalsView { proposals: ways, was_cut_short: found.was_cut_short }
  })
}
