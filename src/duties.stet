// Who is absent, and what they may be given, in the words of NOTES.md. Only proofs use this, and it
// calls none of the code that it judges.
import ./availability { Absence, AbsenceId }
import ./engagements { Engagement, EngagementId, Party, Status }
import ./journeys { is_in_party, way_home }
import ./records { LineageId, PerformerId }
import ./soundness { goes }
import ./state { AbsenceTable, State }
import ./travel { Visit }

// An absence of theirs overlaps the time between the two moments.
pub spec fn is_away(absences: AbsenceTable, person: PerformerId, from: Moment, to: Moment) -> Bool {
  opaque
  any id: AbsenceId {
    absences.row(id) is some(absence)
      and absence.performer == person
      and absence.starts < to
      and absence.ends > from
  }
}

// They're away for some of the time from leaving home for it until being home again.
pub spec fn is_absent(state: State, visit: Visit, person: PerformerId) -> Bool {
  journey = way_home(state.atlas, visit)
  is_away(state.absences, person, visit.starts - journey, visit.ends + journey)
}

pub spec fn is_missing(state: State, engagement: Engagement, person: PerformerId) -> Bool {
  is_in_party(engagement, person) and is_absent(state, engagement.ceremony.visit, person)
}

// Its ceremony isn't over, its party has this person, and this absence overlaps their trip.
pub spec fn is_affected(state: State, absence: Absence, id: EngagementId, now: Moment) -> Bool {
  engagement = state.engagements.row(id) else return false
  visit = engagement.ceremony.visit
  visit.ends > now
    and is_in_party(engagement, absence.performer)
    and absence.starts < visit.ends + way_home(state.atlas, visit)
    and absence.ends > visit.starts - way_home(state.atlas, visit)
}

// It's confirmed, and missing someone other than its learner.
pub spec fn lacks_a_performer(state: State, engagement: Engagement) -> Bool {
  :confirmed(party) = engagement.status else return false
  any person: PerformerId {
    is_missing(state, engagement, person) and party.learner != person
  }
}

pub spec fn are_all_present(state: State, visit: Visit, party: Party) -> Bool {
  every person: PerformerId {
    if goes(party, person) { not is_absent(state, visit, person) }
  }
}

// They have no place or duty in `party` that they didn't have in `was`.
pub spec fn has_nothing_new(was: Party, party: Party, person: PerformerId) -> Bool {
  (was.learner == person or party.learner != person)
    and (was.singers.has(person) or not party.singers.has(person))
    and (was.musicians.has(person) or not party.musicians.has(person))
    and every lineage: LineageId {
      if party.reciters.get(lineage) == person { was.reciters.get(lineage) == person }
    }
}

pub spec fn gives_the_absent_nothing(
  state: State,
  visit: Visit,
  was: Status?,
  party: Party,
) -> Bool {
  every person: PerformerId {
    if is_absent(state, visit, person) {
      if was is some(:confirmed(had)) {
        has_nothing_new(had, party, person)
      } else {
        not goes(party, person)
      }
    }
  }
}

// Whoever is absent for this engagement afterward has at most what they had in it before.
pub spec fn spares_the_absent(before: State, after: State, id: EngagementId) -> Bool {
  engagement = after.engagements.row(id) else return true
  :confirmed(party) = engagement.status else return true
  gives_the_absent_nothing(
    after,
    engagement.ceremony.visit,
    before.engagements.row(id)?.status,
    party,
  )
}

// If this absence was recorded or changed, everyone else's are as they were.
pub spec fn keeps_others_absences(before: State, after: State, id: AbsenceId) -> Bool {
  recorded = after.absences.row(id) else return true
  before.absences.row(id) == recorded or every other: AbsenceId {
    if before.absences.row(other) is some(was) and was.performer != recorded.performer {
      after.absences.row(other) == was
    }
  }
}
