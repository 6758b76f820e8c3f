// Proposals for the elder, and the elder's decisions about who goes where and what is given up.
import json { Json }
import server/http { Request, Response, SignedIn, Staff }
import server/verbs { Verbs }
import ../authority { has_same_ceremonies, is_carried_out, needs_no_decision }
import ../availability { Absences }
import ../booking
import ../departures
import ../diary
import ../engagements { Decision, EngagementId, Party, Shortage, Signature }
import ../fairness { holds_up }
import ../journeys { is_in_party }
import ../offers { is_fair_offer, is_off_the_road, sends_nobody_on_the_road }
import ../proposals
import ../records { PatronId, PerformerId }
import ../refusals { refusal }
import ../state { database, State }
import ./views { EngagementView }

pub fn add_routes(edit router: http.Router<Text>) {
  router.read("GET /engagements/:id/proposals", propose)
  router.write("POST /decisions", decide)
}

// A proposal has a `revision`, so that it can't be approved once it's out of date. A decision that
// the elder writes by hand needs none.
data DecisionBody is Json {
  parties: Map<EngagementId, Party> = Map(),
  give_up: List<EngagementId> = [],
  revision: Int? = none,
}

fn DecisionBody.decision(self) -> Decision { Decision { parties: @parties, give_up: @give_up } }

fn decide(elder: Staff<Text>, request: Request, body: DecisionBody) -> Response {
  // What's applied is what the elder sent, and a proposal only at the revision that it was made
  // for, and while there's still time for any direct road that it relies on.
  claim before diary.decide(state, decision, signature) {
    identical(decision.parties, body.parties)
      and decision.give_up == body.give_up
      and (body.revision is none or body.revision == state.revision)
      and (body.revision is none or sends_nobody_on_the_road(state, decision, signature.at))
  }

  database.write(request, elder, (state, tx) => {
    apply(edit state, body, Signature { by: tx.user_id, at: tx.now })
    absences = Absences(state)
    named = body.decision().engagements()
    http.json_of(200, named.map(id => EngagementView(state, absences, id, state.engagement(id))))
  })
}

fn apply(edit state: State, body: DecisionBody, signature: Signature) {
  // Besides what the decision names, it only books waiting invitations, as any change may.
  claim every id: EngagementId {
    if succeeds {
      if body.parties.has(id) or body.give_up.has(id) {
        is_carried_out(old state, state, body.decision(), id)
      } else {
        needs_no_decision(old state, state, id, signature.at)
      }
    }
  }

  claim if succeeds { has_same_ceremonies(old state, state) }

  decision = body.decision()
  if body.revision is some(revision) { check_in_date(state, decision, revision, signature.at) }
  diary.decide(edit state, decision, signature)
  booking.book_waiting(edit state, signature.at)
}

fn check_in_date(state: State, decision: Decision, revision: Int, now: Moment) {
  claim if succeeds {
    revision == state.revision and sends_nobody_on_the_road(state, decision, now)
  }

  is_late = first_departure(state, decision) is some(departure) and departure < now
  if revision != state.revision or is_late { fail refusal(:out_of_date) }
}

fn first_departure(state: State, decision: Decision) -> Moment? {
  claim if succeeds and not decision.parties.is_empty() { result is not none }
  claim every time: Moment {
    if succeeds and time <= (result else time) { sends_nobody_on_the_road(state, decision, time) }
  }

  var first: Moment? = none
  ids = decision.engagements()
  for at, id in ids {
    invariant every done: EngagementId, time: Moment {
      if ids[..at].has(done)
          and time <= (first else time)
          and decision.parties.get(done) is some(party) {
        is_off_the_road(state, done, party, time)
      }
    }

    last =
      departures.last_moment(state, state.engagement(id), decision.parties.get(id) else Party {})
    first = min(last, first else last)
  }

  first
}

type Outcome = booked | changed | given_up

// What a proposal would mean for one host.
data Effect {
  engagement: EngagementId,
  host: Text,
  patron: PatronId?,
  outcome: Outcome,
  joining: List<PerformerId>,
  leaving: List<PerformerId>,
  short: Shortage?,
}

fn effect_on(state: State, decision: Decision, id: EngagementId) -> Effect {
  claim if succeeds { result.engagement == id }
  claim every later: State {
    if succeeds and is_carried_out(state, later, decision, id) { result.came_true(state, later) }
  }

  engagement = state.engagement(id)
  before = engagement.party()
  after: read Party? = decision.parties.get(id)
  (were_going, will_go) =
    (before?.people() else Set<PerformerId>(), after?.people() else Set<PerformerId>())
  shortage = after?.shortage(engagement.ceremony)
  Effect {
    engagement: id,
    host: engagement.ceremony.host,
    patron: engagement.ceremony.patron,
    outcome: if after is none { :given_up } else if before is none { :booked } else { :changed },
    joining: will_go.difference(were_going).keys(),
    leaving: were_going.difference(will_go).keys(),
    short: if shortage?.is_empty() == true { none } else { shortage },
  }
}

// `ahead_of` has the engagements that hold up the one that it's for, or would if that were waiting.
data Proposal {
  effects: List<Effect>,
  ahead_of: List<EngagementId>,
  decide_by: Moment?,
  decision: DecisionBody,
}

data ProposalsView is Json { proposals: List<Proposal>, was_cut_short: Bool }

fn propose(_: SignedIn<Text>, request: Request, id: EngagementId) -> ProposalsView {
  now = Clock.now()
  database.read(request, state => proposals_for(state, id, now))
}

fn proposals_for(state: State, id: EngagementId, now: Moment) -> ProposalsView {
  claim if succeeds {
    every proposal in result.proposals {
      is_fair_offer(state, id, proposal.decision.decision(), now)
        and proposal.decision.revision == state.revision
        and proposal.foretells(state)
        and proposal.decide_by is some(time)
        and sends_nobody_on_the_road(state, proposal.decision.decision(), time)
    }
  }

  claim every first: EngagementId {
    if succeeds {
      every proposal in result.proposals {
        proposal.ahead_of.has(first) == holds_up(state, first, id, now)
      }
    }
  }

  found = proposals.propose(state, id, now)
  ahead_of = booking.Planner(state, now).holding_up(state, id)
  ProposalsView {
    proposals: found.ways.map(way => Proposal(state, way, ahead_of)),
    was_cut_short: found.was_cut_short,
  }
}

fn Proposal.new(state: State, way: Decision, ahead_of: [EngagementId]) -> Proposal {
  claim if succeeds { result.foretells(state) }

  Proposal {
    effects: way.engagements().map(id => effect_on(state, way, id)),
    ahead_of,
    decide_by: first_departure(state, way),
    decision: DecisionBody { parties: way.parties, give_up: way.give_up, revision: state.revision },
  }
}

// The effects name the engagements that the decision does, and whenever it's carried out, each
// says just what became of its engagement.
spec fn Proposal.foretells(self, state: State) -> Bool {
  decision = @decision.decision()
  @effects.map(effect => effect.engagement) == decision.parties.keys() + decision.give_up
    and every effect in @effects {
      every after: State {
        if is_carried_out(state, after, decision, effect.engagement) {
          effect.came_true(state, after)
        }
      }
    }
}

spec fn Effect.came_true(self, before: State, after: State) -> Bool {
  was = before.engagements.row(@engagement) else return false
  now = after.engagements.row(@engagement) else return false
  has_outcome = match @outcome {
    :booked => was.status is :waiting and now.status is :confirmed(_)
    :changed => was.status is :confirmed(_) and now.status is :confirmed(_)
    :given_up => now.status is :given_up(_)
  }

  has_people = every person: PerformerId {
    @joining.has(person) == (is_in_party(now, person) and not is_in_party(was, person))
      and @leaving.has(person) == (is_in_party(was, person) and not is_in_party(now, person))
  }

  ceremony = was.ceremony
  has_shortage = if now.status is :confirmed(party) {
    (@short?.lineages else []) == ceremony.lineages.filter(it => not party.reciters.has(it))
      and (@short?.singers else 0) == max(ceremony.singers - party.singers.size, 0)
      and (@short?.musicians else 0) == max(ceremony.musicians - party.musicians.size, 0)
  } else {
    @short is none
  }

  @host == ceremony.host
    and @patron == ceremony.patron
    and has_outcome
    and has_people
    and has_shortage
}
