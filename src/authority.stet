// What may happen with and without the elder's word, as NOTES.md has it. Only proofs use this, and
// it calls none of the code that it judges.
import ./duties { are_all_present }
import ./engagements { Decision, EngagementId }
import ./fairness { holds_up }
import ./journeys { can_leave_home }
import ./records { PerformerId }
import ./state { State }

// An invitation may be entered, withdrawn, or confirmed in its turn with people who aren't absent
// and can leave home in time. Once it's no longer waiting, it stays as it is.
pub spec fn needs_no_decision(before: State, after: State, id: EngagementId, now: Moment) -> Bool {
  was = before.engagements.row(id)
  if was?.status is not (none | some(:waiting)) { return identical(after.engagements.row(id), was) }

  engagement = after.engagements.row(id) else return was is none
  match engagement.status {
    :waiting | :withdrawn(_) => true
    :given_up(_) => false
    :confirmed(party) => can_leave_home(after, engagement.ceremony.visit, party, now)
      and are_all_present(after, engagement.ceremony.visit, party)
      and every first: EngagementId { not holds_up(after, first, id, now) }
  }
}

// An open engagement got the party that the decision gives it, or else was given up as it says.
pub spec fn is_carried_out(
  before: State,
  after: State,
  decision: Decision,
  id: EngagementId,
) -> Bool {
  was = before.engagements.row(id)?.status
  now = after.engagements.row(id)?.status
  if was is not (some(:waiting) | some(:confirmed(_))) { return false }
  party =
    decision.parties.get(id) else return decision.give_up.has(id) and now is some(:given_up(_))
  not decision.give_up.has(id) and now is some(:confirmed(sent)) and identical(sent, party)
}

// No invitation was entered, removed or altered.
pub spec fn has_same_ceremonies(before: State, after: State) -> Bool {
  every id: EngagementId {
    after.engagements.row(id)?.ceremony == before.engagements.row(id)?.ceremony
  }
}

// Both diaries have it, and at different times.
pub spec fn is_moved(before: State, after: State, id: EngagementId) -> Bool {
  before.engagements.row(id) is some(was)
    and after.engagements.row(id) is some(moved)
    and was.ceremony.visit != moved.ceremony.visit
}

// The elder asked for just these times, and it hasn't begun by them or by the old ones. It was
// waiting, or else it's still confirmed with the same party.
pub spec fn is_fair_move(before: State, after: State, id: EngagementId, now: Moment) -> Bool {
  was = before.engagements.row(id) else return false
  moved = after.engagements.row(id) else return false
  after.approvals.has_moved(id, moved.ceremony.visit)
    and was.ceremony.visit.starts > now
    and moved.ceremony.visit.starts > now
    and (was.status is :waiting or keeps_its_party(before, after, id))
}

pub spec fn keeps_its_party(before: State, after: State, id: EngagementId) -> Bool {
  before.engagements.row(id)?.status is some(:confirmed(had))
    and after.engagements.row(id)?.status is some(:confirmed(party))
    and identical(party, had)
}

// Nobody comes to know a lineage as a side effect, even of something else that the elder does.
pub spec fn learns_only_by_recognition(before: State, after: State, id: PerformerId) -> Bool {
  performer = after.performers.row(id) else return true
  every lineage in performer.knows {
    (before.performers.row(id) is some(was) and was.knows.has(lineage))
      or after.approvals.recognizes(id, lineage)
  }
}
