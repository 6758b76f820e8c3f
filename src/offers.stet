// What a proposal may offer, in the words of NOTES.md. Only proofs use this, and it calls none of
// the code that it judges.
import ./duties { is_absent }
import ./engagements { Decision, EngagementId, Party }
import ./fairness { clashes, rank_of }
import ./journeys { can_join, comes_straight_on, is_in_party, is_under_way }
import ./records { PerformerId }
import ./soundness { goes }
import ./state { State }

// It serves the engagement that is `asking`, with nobody missing. It gives up only what may be
// given up for that, and moves nobody who is absent or can't be home in time.
pub spec fn is_fair_offer(state: State, asking: EngagementId, way: Decision, now: Moment) -> Bool {
  way.parties.has(asking)
    and (every id in way.give_up { may_give_up(state, asking, id, now) })
    and every id, party in way.parties { may_all_go(state, asking, id, party, now) }
}

pub spec fn may_all_go(
  state: State,
  asking: EngagementId,
  id: EngagementId,
  party: Party,
  now: Moment,
) -> Bool {
  every person: PerformerId {
    if goes(party, person) { may_go(state, asking, id, person, now) }
  }
}

// Someone who is in its party may stay, unless they're absent and it's the one that is asking.
// Anyone else is neither absent nor still on the way back when it has to leave.
pub spec fn may_go(
  state: State,
  asking: EngagementId,
  id: EngagementId,
  person: PerformerId,
  now: Moment,
) -> Bool {
  engagement = state.engagements.row(id) else return false
  visit = engagement.ceremony.visit
  if is_in_party(engagement, person) {
    id != asking or not is_absent(state, visit, person)
  } else {
    can_join(state, visit, person, now) and not is_absent(state, visit, person)
  }
}

// At this time, it would send nobody whose ceremony has ended too late for them to leave from home.
pub spec fn sends_nobody_on_the_road(state: State, way: Decision, time: Moment) -> Bool {
  every id: EngagementId {
    if way.parties.get(id) is some(party) { is_off_the_road(state, id, party, time) }
  }
}

pub spec fn is_off_the_road(state: State, id: EngagementId, party: Party, time: Moment) -> Bool {
  visit = state.engagements.row(id)?.ceremony.visit else return false
  every person: PerformerId {
    if goes(party, person) { not comes_straight_on(state, visit, person, time) }
  }
}

pub spec fn may_give_up(state: State, asking: EngagementId, id: EngagementId, now: Moment) -> Bool {
  outranks(state, asking, id)
    and clashes(state, asking, id)
    and state.engagements.row(id) is some(engagement)
    and engagement.status is :confirmed(_)
    and not is_under_way(state, engagement, now)
}

// The first is a patron's, and the second's host is a patron of lower rank or no patron at all.
pub spec fn outranks(state: State, first: EngagementId, second: EngagementId) -> Bool {
  rank = rank_of(state, first) else return false
  other_rank = rank_of(state, second) else return true
  rank < other_rank
}
