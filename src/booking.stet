// Books the invitations that can be served without troubling the elder.
import ./diary
import ./engagements { Ceremony, Engagement, EngagementId, Party, Shortage }
import ./forming { Candidate }
import ./records { LineageId, PerformerId, Roster }
import ./soundness { is_sound }
import ./state { State }
import ./travel { Visit }

pub type Prospect = ready(Party) | too_late | behind(EngagementId) | short(Shortage)

// Confirms each waiting invitation that a full party is free for, in order of precedence. Call it
// after any change that adds an invitation, changes their order, or may have freed someone.
pub fn book_waiting(edit state: State, now: Moment) {
  claim every id: EngagementId {
    if (old state).engagements.row(id) is some(was) and was.status is not :waiting {
      identical(state.engagements.row(id), some(was))
    }
  }

  claim if succeeds and is_sound(old state, now) { is_sound(state, now) }

  var planner = Planner(state, now)
  for (id, engagement) in state.waiting_after(now) {
    :ready(party) = planner.prospect(state, engagement.ceremony) else continue
    diary.confirm(edit state, id, party)
    planner.holds.retain(hold => hold.id != id)
  }
}

// A patron's invitation that is waiting. Nothing that comes after it is booked against it, since
// that could take the people whom the elder needs in order to divide the family.
data Hold { id: EngagementId, precedence: Int, visit: Visit }

pub type Planner { now: Moment, roster: Roster, holds: List<Hold> }

pub fn Planner.new(state: State, now: Moment) -> Planner {
  roster = state.roster()
  var known = Set<LineageId>()
  for _, performer in roster { known.add_all(performer.knows) }

  // No division can serve an invitation whose lineage nobody knows, so it holds nothing up.
  holds = state.waiting_after(now).filter_map(((id, Engagement { ceremony, .. })) => {
    if ceremony.patron is none or not ceremony.lineages.all(it => known.has(it)) { return none }
    Hold { id, precedence: state.precedence(ceremony), visit: ceremony.visit }
  })

  Planner { now, roster, holds }
}

pub fn Planner.prospect(self, state: State, ceremony: Ceremony) -> Prospect {
  if state.atlas.departure(ceremony.visit) < @now { return :too_late }

  precedence = state.precedence(ceremony)
  for hold in @holds {
    if hold.precedence < precedence and state.atlas.clash(hold.visit, ceremony.visit) {
      return :behind(hold.id)
    }
  }

  free = forming.candidates(@roster, ceremony, busy_during(state, ceremony.visit))
  party = forming.form(ceremony, free, id => state.turns_as_learner(id))
  shortage = party.shortage(ceremony)
  if shortage.is_empty() { :ready(party) } else { :short(shortage) }
}

fn busy_during(state: State, visit: Visit) -> Set<PerformerId> {
  var busy = state.away_at(state.atlas.departure(visit))
  for (_, other) in state.confirmed_near(visit) {
    :confirmed(party) = other.status else continue
    if state.atlas.clash(visit, other.ceremony.visit) { busy.add_all(party.people()) }
  }

  busy
}
