// Who is ill or away.
import json { Json }
import ./duties { is_absent, is_missing, lacks_a_performer }
import ./engagements { Engagement, EngagementId }
import ./records { Id, PerformerId }
import ./state { State }
import ./travel { Visit }

pub type AbsenceId = Id

pub type Note = Text where it.char_count() <= 120, "must have at most 120 characters"

pub const longest_absence: Duration = 24h * 366

pub data Absence { performer: PerformerId, starts: Moment, ends: Moment, note: Note? }
  where starts < ends and ends - starts <= longest_absence

pub Absence is Json

// The recorded absences, read once for all the ceremonies that a request looks at.
pub type Absences { by_performer: Map<PerformerId, List<Absence>> }

pub spec fn Absences.are_current(self, state: State) -> Bool {
  every person: PerformerId, absence: Absence {
    (@by_performer.get(person) is some(theirs) and theirs.has(absence))
      == (absence.performer == person and any id: AbsenceId { state.absences.row(id) == absence })
  }
}

pub fn Absences.new(state: State) -> Absences {
  claim result.are_current(state)

  Absences { by_performer: state.absences.all().values().group_by(it => copy it.performer) }
}

pub fn Absences.absent_for(self, state: State, visit: Visit) -> Set<PerformerId> {
  claim every person: PerformerId {
    if @are_current(state) { result.has(person) == is_absent(state, visit, person) }
  }

  journey = state.atlas.time_from_home(visit.place)
  Set.of(@by_performer.filter_map((person, theirs) => {
    if theirs.any(it => it.overlaps(visit, journey)) { some(person) } else { none }
  }))
}

// Those of its party who are absent for it, by id.
pub fn Absences.missing_from(self, state: State, engagement: Engagement) -> List<PerformerId> {
  claim every person: PerformerId {
    if @are_current(state) { result.has(person) == is_missing(state, engagement, person) }
  }

  :confirmed(party) = engagement.status else return []
  absent = @absent_for(state, engagement.ceremony.visit)
  if absent.is_empty() { return [] }
  party.people().intersection(absent).keys().sorted()
}

pub fn Absences.leave_short(self, state: State, engagement: Engagement) -> Bool {
  claim if @are_current(state) { result == lacks_a_performer(state, engagement) }

  :confirmed(party) = engagement.status else return false
  @missing_from(state, engagement).any(person => party.learner != person)
}

// The confirmed engagements that it keeps its performer from, by their start and then in order of
// entry. Ceremonies that are over don't count.
pub fn Absence.affects(self, state: State, now: Moment) -> List<EngagementId> {
  state.confirmed_after(now)
    .filter(((_, engagement)) => {
      visit = engagement.ceremony.visit
      @overlaps(visit, state.atlas.time_from_home(visit.place))
        and engagement.party()?.people().has(@performer) == true
    })
    .sorted_by(((id, engagement)) => (engagement.ceremony.visit.starts, id[..]))
    .map(((id, _)) => id)
}

// The journey there and the journey back count too.
fn Absence.overlaps(self, visit: Visit, journey: Duration) -> Bool {
  @starts < visit.ends + journey and @ends > visit.starts - journey
}
