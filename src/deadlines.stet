// How long a proposal can be approved for.
import ./departures
import ./engagements { Decision, EngagementId, Party }
import ./offers { is_off_the_road, sends_nobody_on_the_road }
import ./refusals { refusal }
import ./state { State }

// Fails if the diary has changed since that `revision`, or the time to decide has passed.
pub fn check_in_date(state: State, decision: Decision, revision: Int, now: Moment) {
  claim if succeeds {
    revision == state.revision and sends_nobody_on_the_road(state, decision, now)
  }

  is_late = decide_by(state, decision) is some(deadline) and deadline < now
  if revision != state.revision or is_late { fail refusal(:out_of_date) }
}

// The last moment before anyone whom the decision concerns sets out. That's when a party has to
// leave home, or the end of an earlier ceremony from which someone comes straight on. It's none if
// the decision names no engagement.
pub fn decide_by(state: State, decision: Decision) -> Moment? {
  claim if succeeds and not decision.parties.is_empty() { result is not none }
  claim every time: Moment {
    if succeeds and time <= (result else time) { sends_nobody_on_the_road(state, decision, time) }
  }

  var first: Moment? = none
  ids = decision.engagements()
  for at, id in ids {
    invariant every done: EngagementId, time: Moment {
      if ids[..at].has(done)
          and time <= (first else time)
          and decision.parties.get(done) is some(party) {
        is_off_the_road(state, done, party, time)
      }
    }

    last =
      departures.last_moment(state, state.engagement(id), decision.parties.get(id) else Party {})
    first = min(last, first else last)
  }

  first
}
