// Who is ill or away.
import json { Json }
import ./duties { is_absent }
import ./records { Id, PerformerId }
import ./state { State }
import ./travel { Visit }

pub type AbsenceId = Id

pub type Note = Text where it.char_count() <= 120, "must have at most 120 characters"

pub const longest_absence: Duration = 24h * 366

pub data Absence { performer: PerformerId, starts: Moment, ends: Moment, note: Note? }
  where starts < ends and ends - starts <= longest_absence

pub Absence is Json

// The recorded absences, read once for all the ceremonies that a request looks at.
pub type Absences { by_performer: Map<PerformerId, List<Absence>> }

pub spec fn Absences.are_current(self, state: State) -> Bool {
  every person: PerformerId, absence: Absence {
    (@by_performer.get(person) is some(theirs) and theirs.has(absence))
      == (absence.performer == person and any id: AbsenceId { state.absences.row(id) == absence })
  }
}

pub fn Absences.new(state: State) -> Absences {
  claim result.are_current(state)

  Absences { by_performer: state.absences.all().values().group_by(it => copy it.performer) }
}

pub fn Absences.absent_for(self, state: State, visit: Visit) -> Set<PerformerId> {
  claim every person: PerformerId {
    if @are_current(state) { result.has(person) == is_absent(state, visit, person) }
  }

  journey = state.atlas.time_from_home(visit.place)
  Set.of(@by_performer.filter_map((person, theirs) => {
    if theirs.any(it => it.overlaps(visit, journey)) { some(person) } else { none }
  }))
}

// The journey there and the journey back count too.
fn Absence.overlaps(self, visit: Visit, journey: Duration) -> Bool {
  @starts < visit.ends + journey and @ends > visit.starts - journey
}
