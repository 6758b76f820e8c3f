// Who is ill or away.
import json { Json }
import ./duties { is_absent, is_affected, is_away, is_missing, lacks_a_performer }
import ./engagements { Engagement, EngagementId }
import ./records { Id, PerformerId }
import ./state { AbsenceTable, State }
import ./travel { Atlas, Visit }

pub type AbsenceId = Id

pub type Note = Text where it.char_count() <= 120, "must have at most 120 characters"

pub const longest_absence: Duration = 24h * 366

pub data Absence { performer: PerformerId, starts: Moment, ends: Moment, note: Note? }
  where starts < ends and ends - starts <= longest_absence

pub Absence is Json

data Span { starts: Moment, ends: Moment }

fn Span.overlaps(self, other: Span) -> Bool { @starts < other.ends and @ends > other.starts }

fn Absence.span(self) -> Span { Span { starts: @starts, ends: @ends } }

// From leaving home for it until being home again.
fn round_trip(atlas: Atlas, visit: Visit) -> Span {
  journey = atlas.time_from_home(visit.place)
  Span { starts: visit.starts - journey, ends: visit.ends + journey }
}

// The recorded absences, read once for all the ceremonies that a request looks at.
pub type Absences { spans: Map<PerformerId, List<Span>> }

spec fn Absences.keep_from(self, person: PerformerId, trip: Span) -> Bool {
  @spans.get(person) is some(theirs) and theirs.any(span => span.overlaps(trip))
}

pub spec fn Absences.are_current(self, recorded: AbsenceTable) -> Bool {
  opaque
  every person: PerformerId, trip: Span {
    @keep_from(person, trip) == is_away(recorded, person, trip.starts, trip.ends)
  }
}

pub fn Absences.new(state: State) -> Absences {
  claim result.are_current(state.absences)

  var found = Absences { spans: Map() }
  for row in state.absences.all() {
    invariant every person: PerformerId, trip: Span {
      if found.keep_from(person, trip) { is_away(state.absences, person, trip.starts, trip.ends) }
    }

    invariant every id: AbsenceId, trip: Span {
      if state.absences.row(id) is some(done) and done.span().overlaps(trip) {
        _rest.rows_left().has(id) or found.keep_from(done.performer, trip)
      }
    }

    absence = row.value()
    found.add(absence.performer, absence.span())
  }

  found
}

fn Absences.add(edit self, person: PerformerId, span: Span) {
  claim every other: PerformerId, trip: Span {
    @keep_from(other, trip)
      == ((old self).keep_from(other, trip) or (other == person and span.overlaps(trip)))
  }

  @spans.get_or_insert(person, []).push(span)
}

pub fn Absences.absent_for(self, state: State, visit: Visit) -> Set<PerformerId> {
  claim every person: PerformerId {
    if @are_current(state.absences) { result.has(person) == is_absent(state, visit, person) }
  }

  trip = round_trip(state.atlas, visit)
  Set.of(@spans.filter_map((person, theirs) => {
    if theirs.any(span => span.overlaps(trip)) { some(person) } else { none }
  }))
}

// Those of its party who are absent for it, by id.
pub fn Absences.missing_from(self, state: State, engagement: Engagement) -> List<PerformerId> {
  claim every person: PerformerId {
    if @are_current(state.absences) { result.has(person) == is_missing(state, engagement, person) }
  }

  :confirmed(party) = engagement.status else return []
  absent = @absent_for(state, engagement.ceremony.visit)
  if absent.is_empty() { return [] }
  party.people().intersection(absent).keys().sorted()
}

pub fn Absences.leave_short(self, state: State, engagement: Engagement) -> Bool {
  claim if @are_current(state.absences) { result == lacks_a_performer(state, engagement) }

  :confirmed(party) = engagement.status else return false
  @missing_from(state, engagement).any(person => party.learner != person)
}

// The confirmed engagements that it keeps its performer from, by their start and then in order of
// entry. Ceremonies that are over don't count.
pub fn Absence.affects(self, state: State, now: Moment) -> List<EngagementId> {
  claim every id: EngagementId { result.has(id) == is_affected(state, self, id, now) }

  state.confirmed_after(now)
    .filter(((_, engagement)) => {
      @span().overlaps(round_trip(state.atlas, engagement.ceremony.visit))
        and engagement.party()?.people().has(@performer) == true
    })
    .sorted_by(((id, engagement)) => (engagement.ceremony.visit.starts, id[..]))
    .map(((id, _)) => id)
}
