// Books the invitations that can be served without troubling the elder.
import ./diary
import ./engagements { Ceremony, Party, Shortage }
import ./forming { Candidate }
import ./records { PerformerId, Roster }
import ./state { State }
import ./travel { Visit }

pub type Prospect = ready(Party) | too_late | short(Shortage)

// Confirms each waiting invitation that a full party is free for. Call it after any change that
// adds an invitation, or may have freed someone.
pub fn book_waiting(edit state: State, now: Moment) {
  roster = state.roster()
  for (id, engagement) in state.waiting_after(now) {
    :ready(party) = prospect(state, roster, engagement.ceremony, now) else continue
    diary.confirm(edit state, id, party)
  }
}

pub fn prospect(state: State, roster: Roster, ceremony: Ceremony, now: Moment) -> Prospect {
  if state.atlas.departure(ceremony.visit) < now { return :too_late }

  busy = busy_during(state, ceremony.visit)
  free = roster.filter_map((id, performer) => {
    if busy.has(id) { none } else { some(Candidate(id, performer, ceremony)) }
  })

  party = forming.form(ceremony, free, id => state.turns_as_learner(id))
  shortage = party.shortage(ceremony)
  if shortage.is_empty() { :ready(party) } else { :short(shortage) }
}

fn busy_during(state: State, visit: Visit) -> Set<PerformerId> {
  var busy = state.away_at(state.atlas.departure(visit))
  for (_, other) in state.confirmed_near(visit) {
    :confirmed(party) = other.status else continue
    if state.atlas.clash(visit, other.ceremony.visit) { busy.add_all(party.people()) }
  }

  busy
}
