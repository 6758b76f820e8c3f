// What a proposal would mean for each host whose engagement it names.
import ./authority { is_carried_out }
import ./engagements { Decision, EngagementId, Party, Shortage }
import ./forecasts { came_true, foretells }
import ./records { PatronId, PerformerId }
import ./state { State }

pub type Outcome = booked | changed | given_up

pub data Effect {
  engagement: EngagementId,
  host: Text,
  patron: PatronId?,
  outcome: Outcome,
  joining: List<PerformerId>,
  leaving: List<PerformerId>,
  short: Shortage?,
}

pub fn of_decision(state: State, decision: Decision) -> List<Effect> {
  claim if succeeds { foretells(result, state, decision) }

  decision.engagements().map(id => effect_on(state, decision, id))
}

fn effect_on(state: State, decision: Decision, id: EngagementId) -> Effect {
  claim if succeeds { result.engagement == id }
  claim every later: State {
    if succeeds and is_carried_out(state, later, decision, id) { came_true(result, state, later) }
  }

  engagement = state.engagement(id)
  before = engagement.party()
  after: read Party? = decision.parties.get(id)
  (were_going, will_go) =
    (before?.people() else Set<PerformerId>(), after?.people() else Set<PerformerId>())
  shortage = after?.shortage(engagement.ceremony)
  Effect {
    engagement: id,
    host: engagement.ceremony.host,
    patron: engagement.ceremony.patron,
    outcome: if after is none { :given_up } else if before is none { :booked } else { :changed },
    joining: will_go.difference(were_going).keys(),
    leaving: were_going.difference(will_go).keys(),
    short: if shortage?.is_empty() == true { none } else { shortage },
  }
}
