// Whose turn it is, in the words of NOTES.md. Only proofs use this, and it calls none of the code
// that it judges.
import ./duties { lacks_a_performer }
import ./engagements { Engagement, EngagementId }
import ./records { LineageId, PerformerId }
import ./soundness { leaves_time }
import ./state { State }

// A patron is owed a party, and `later` is a clashing engagement that comes after theirs.
pub spec fn holds_up(state: State, id: EngagementId, later: EngagementId, now: Moment) -> Bool {
  is_owed_a_party(state, id, now) and comes_before(state, id, later) and clashes(state, id, later)
}

pub spec fn is_owed_a_party(state: State, id: EngagementId, now: Moment) -> Bool {
  state.engagements.row(id) is some(engagement)
    and is_unserved(state, engagement, now)
    and every lineage in engagement.ceremony.lineages { is_known(state, lineage) }
}

// A patron's ceremony isn't over, and it's waiting or missing anyone but its learner.
pub spec fn is_unserved(state: State, engagement: Engagement, now: Moment) -> Bool {
  engagement.ceremony.patron is not none
    and engagement.ceremony.visit.ends > now
    and (engagement.status is :waiting or lacks_a_performer(state, engagement))
}

pub spec fn is_known(state: State, lineage: LineageId) -> Bool {
  any id: PerformerId {
    state.performers.row(id) is some(performer) and performer.knows.has(lineage)
  }
}

// A patron comes before other hosts, and before patrons of lower rank. Between equals, the
// invitation that was entered first comes first, which is the one with the lower id.
pub spec fn comes_before(state: State, first: EngagementId, second: EngagementId) -> Bool {
  rank = rank_of(state, first) else return false
  other_rank = rank_of(state, second) else return true
  rank < other_rank or (rank == other_rank and first < second)
}

pub spec fn rank_of(state: State, id: EngagementId) -> Int? {
  patron = try state.engagements.row(id)?.ceremony.patron
  state.patrons.row(patron)?.rank
}

pub spec fn clashes(state: State, first: EngagementId, second: EngagementId) -> Bool {
  state.engagements.row(first) is some(a)
    and state.engagements.row(second) is some(b)
    and not leaves_time(state.atlas, a.ceremony.visit, b.ceremony.visit)
    and not leaves_time(state.atlas, b.ceremony.visit, a.ceremony.visit)
}

pub proof fn two_never_hold_each_other_up(
  state: State,
  a: EngagementId,
  b: EngagementId,
  now: Moment,
) {
  claim not (holds_up(state, a, b, now) and holds_up(state, b, a, now))
}
