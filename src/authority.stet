// What the service may do to an engagement without the elder's decision, in the words of NOTES.md.
// Only proofs use this, and it calls none of the code that it judges.
import ./engagements { EngagementId }
import ./fairness { holds_up }
import ./state { State }

// An invitation may be entered, withdrawn, or confirmed in its turn. Once it's no longer waiting,
// it stays as it is.
pub spec fn needs_no_decision(before: State, after: State, id: EngagementId, now: Moment) -> Bool {
  was = before.engagements.row(id)
  if was?.status is not (none | some(:waiting)) { return identical(after.engagements.row(id), was) }

  match after.engagements.row(id)?.status {
    none | some(:waiting) | some(:withdrawn(_)) => true
    some(:given_up(_)) => false
    some(:confirmed(_)) => every first: EngagementId { not holds_up(after, first, id, now) }
  }
}
