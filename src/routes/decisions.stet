// Proposals for the elder, and the elder's decisions about who goes where and what is given up.
import json { Json }
import server/http { Request, Response, SignedIn, Staff }
import server/verbs { Verbs }
import ../authority { has_same_ceremonies, is_carried_out, needs_no_decision }
import ../availability { Absences }
import ../booking
import ../deadlines
import ../diary
import ../effects { Effect }
import ../engagements { Decision, EngagementId, Party, Signature }
import ../fairness { holds_up }
import ../forecasts { foretells }
import ../offers { is_fair_offer, sends_nobody_on_the_road }
import ../proposals
import ../state { database, State }
import ./views { EngagementView }

pub fn add_routes(edit router: http.Router<Text>) {
  router.read("GET /engagements/:id/proposals", list_proposals)
  router.write("POST /decisions", decide)
}

// A proposal has a `revision`, so that it can't be approved once it's out of date. A decision that
// the elder writes by hand needs none.
data DecisionBody is Json {
  parties: Map<EngagementId, Party> = Map(),
  give_up: List<EngagementId> = [],
  revision: Int? = none,
}

fn DecisionBody.decision(self) -> Decision { Decision { parties: @parties, give_up: @give_up } }

fn decide(elder: Staff<Text>, request: Request, body: DecisionBody) -> Response {
  // What's applied is what the elder sent, and a proposal only at the revision that it was made
  // for, and while there's still time for any direct road that it relies on.
  claim before diary.decide(state, decision, signature) {
    identical(decision.parties, body.parties)
      and decision.give_up == body.give_up
      and (body.revision is none or body.revision == state.revision)
      and (body.revision is none or sends_nobody_on_the_road(state, decision, signature.at))
  }

  database.write(request, elder, (state, tx) => {
    apply(edit state, body, Signature { by: tx.user_id, at: tx.now })
    absences = Absences(state)
    named = body.decision().engagements()
    http.json_of(200, named.map(id => EngagementView(state, absences, id, state.engagement(id))))
  })
}

fn apply(edit state: State, body: DecisionBody, signature: Signature) {
  // Besides what the decision names, it only books waiting invitations, as any change may.
  claim every id: EngagementId {
    if succeeds {
      if body.parties.has(id) or body.give_up.has(id) {
        is_carried_out(old state, state, body.decision(), id)
      } else {
        needs_no_decision(old state, state, id, signature.at)
      }
    }
  }

  claim if succeeds { has_same_ceremonies(old state, state) }

  decision = body.decision()
  if body.revision is some(revision) {
    deadlines.check_in_date(state, decision, revision, signature.at)
  }

  diary.decide(edit state, decision, signature)
  booking.book_waiting(edit state, signature.at)
}

// `ahead_of` has the engagements that hold up the one that it's for, or would if that were waiting.
data Proposal {
  effects: List<Effect>,
  ahead_of: List<EngagementId>,
  decide_by: Moment?,
  decision: DecisionBody,
}

data ProposalsView is Json { proposals: List<Proposal>, was_cut_short: Bool }

fn list_proposals(_: SignedIn<Text>, request: Request, id: EngagementId) -> ProposalsView {
  now = Clock.now()
  database.read(request, state => ProposalsView(state, id, now))
}

fn ProposalsView.new(state: State, id: EngagementId, now: Moment) -> ProposalsView {
  claim if succeeds {
    every proposal in result.proposals {
      is_fair_offer(state, id, proposal.decision.decision(), now)
        and proposal.decision.revision == state.revision
        and foretells(proposal.effects, state, proposal.decision.decision())
        and proposal.decide_by is some(time)
        and sends_nobody_on_the_road(state, proposal.decision.decision(), time)
    }
  }

  claim every first: EngagementId {
    if succeeds {
      every proposal in result.proposals {
        proposal.ahead_of.has(first) == holds_up(state, first, id, now)
      }
    }
  }

  found = proposals.find_ways(state, id, now)
  ahead_of = booking.Planner(state, now).holding_up(state, id)
  ProposalsView {
    proposals: found.ways.map(way => Proposal(state, way, ahead_of)),
    was_cut_short: found.was_cut_short,
  }
}

fn Proposal.new(state: State, way: Decision, ahead_of: [EngagementId]) -> Proposal {
  claim if succeeds { foretells(result.effects, state, result.decision.decision()) }

  Proposal {
    effects: effects.of_decision(state, way),
    ahead_of,
    decide_by: deadlines.decide_by(state, way),
    decision: DecisionBody { parties: way.parties, give_up: way.give_up, revision: state.revision },
  }
}
