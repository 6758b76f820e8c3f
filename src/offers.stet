// What a proposal may offer, in the words of NOTES.md. Only proofs use this, and it calls none of
// the code that it judges.
import ./engagements { Decision, EngagementId, Party }
import ./fairness { clashes, rank_of }
import ./journeys { is_home_for, is_in_party, is_under_way }
import ./records { PerformerId }
import ./soundness { goes }
import ./state { State }

// It serves the invitation that is `asking`, gives up only what may be given up for that, and moves
// nobody who can't be home in time.
pub spec fn is_fair_offer(state: State, asking: EngagementId, way: Decision, now: Moment) -> Bool {
  way.parties.has(asking)
    and (every id in way.give_up { may_give_up(state, asking, id, now) })
    and every id, party in way.parties { may_all_go(state, id, party) }
}

pub spec fn may_all_go(state: State, id: EngagementId, party: Party) -> Bool {
  every person: PerformerId {
    if goes(party, person) { may_go(state, id, person) }
  }
}

// They're in its party already, or they aren't still on the way back when it has to leave.
pub spec fn may_go(state: State, id: EngagementId, person: PerformerId) -> Bool {
  engagement = state.engagements.row(id) else return false
  is_in_party(engagement, person) or is_home_for(state, engagement.ceremony.visit, person)
}

pub spec fn may_give_up(state: State, asking: EngagementId, id: EngagementId, now: Moment) -> Bool {
  outranks(state, asking, id)
    and clashes(state, asking, id)
    and state.engagements.row(id) is some(engagement)
    and engagement.status is :confirmed(_)
    and not is_under_way(state, engagement, now)
}

// The first is a patron's, and the second's host is a patron of lower rank or no patron at all.
pub spec fn outranks(state: State, first: EngagementId, second: EngagementId) -> Bool {
  rank = rank_of(state, first) else return false
  other_rank = rank_of(state, second) else return true
  rank < other_rank
}
