// Books the invitations that can be served without troubling the elder.
import ./authority { has_same_ceremonies, needs_no_decision }
import ./availability { Absences }
import ./departures { Homecomings }
import ./diary
import ./duties { are_all_present, is_absent }
import ./engagements { Ceremony, Engagement, EngagementId, Party, Shortage }
import ./fairness { holds_up, is_known, is_owed_a_party, is_unserved, rank_of }
import ./forming { Candidate }
import ./journeys { can_join, can_leave_home, is_too_late_to_leave }
import ./records { LineageId, PerformerId, Roster }
import ./retries
import ./soundness { is_sound }
import ./state { State }
import ./travel { Visit }

pub type Prospect = ready(Party) | too_late | behind(EngagementId) | short(Shortage)

// Confirms each waiting invitation that a full party is free for, in order of precedence. Call it
// after any change that adds or moves an invitation, changes their order, or may have freed someone
// or left them missing. It also schedules its own next try.
pub fn book_waiting(edit state: State, now: Moment) {
  claim every id: EngagementId {
    if (old state).engagements.row(id) is some(was) and was.status is not :waiting {
      identical(state.engagements.row(id), some(was))
    }
  }

  claim if succeeds and is_sound(old state, now) { is_sound(state, now) }

  // Nothing is booked ahead of a patron who is left waiting, or missing someone.
  claim every first: EngagementId, later: EngagementId {
    if holds_up(state, first, later, now) {
      identical(state.engagements.row(later), (old state).engagements.row(later))
    }
  }

  claim every id: EngagementId { needs_no_decision(old state, state, id, now) }
  claim if succeeds { has_same_ceremonies(old state, state) }

  var planner = Planner(state, now)
  for (id, _) in state.waiting_after(now) {
    invariant planner.is_current(state) and planner.now == now
    invariant every other: EngagementId {
      if (old state).engagements.row(other) is some(was) and was.status is not :waiting {
        identical(state.engagements.row(other), some(was))
      }
    }

    invariant every first: EngagementId, later: EngagementId {
      if holds_up(state, first, later, now) {
        identical(state.engagements.row(later), (old state).engagements.row(later))
      }
    }

    invariant has_same_ceremonies(old state, state)
    invariant every other: EngagementId { needs_no_decision(old state, state, other, now) }

    // Without this, the proof that the others are left alone takes a long search.
    prove (old state).engagements.row(id)?.status is some(:waiting)

    :ready(party) = planner.prospect(state, id) else continue
    spec before = state
    diary.confirm(edit state, id, party)
    proof owes_nothing_new(before, state, id, now)
    planner.holds.retain(hold => hold.id != id)
  }

  retries.schedule(edit state.retries, Map.of(planner.holds, hold => (hold.id, hold.visit.ends)))
}

// An engagement whose party is all present isn't owed one, and that changes nothing for the others.
proof fn owes_nothing_new(before: State, after: State, id: EngagementId, now: Moment) {
  require identical(after, State { ..before, engagements: after.engagements })
  require after.engagements.differs_only_at(before.engagements, id)
  require after.engagements.row(id) is some(Engagement { ceremony, status: :confirmed(party), .. })
    and are_all_present(before, ceremony.visit, party)
  claim every other: EngagementId {
    is_owed_a_party(after, other, now) == (other != id and is_owed_a_party(before, other, now))
  }
}

// A patron's engagement that is waiting, or is missing anyone but its learner. Nothing that comes
// after it is booked against it, since that could take the people whom the elder needs in order to
// divide the family or send a stand-in.
data Hold { id: EngagementId, precedence: Int, visit: Visit }

pub type Planner {
  now: Moment,
  roster: Roster,
  absences: Absences,
  homecomings: Homecomings,
  holds: List<Hold>,
}

// There's a hold for each engagement that is owed a party, and for no other.
spec fn Planner.is_current(self, state: State) -> Bool {
  are_all_owed = every hold in @holds {
    is_owed_a_party(state, hold.id, @now)
      and rank_of(state, hold.id) == hold.precedence
      and state.engagements.row(hold.id)?.ceremony.visit == hold.visit
  }

  misses_none = every id: EngagementId {
    if is_owed_a_party(state, id, @now) { @holds.any(hold => hold.id == id) }
  }

  are_all_owed
    and misses_none
    and @absences.are_current(state.absences)
    and @homecomings.are_current(state, @now)
}

pub fn Planner.new(state: State, now: Moment) -> Planner {
  claim result.is_current(state) and result.now == now

  roster = state.roster()
  known = known_lineages(roster)
  prove every lineage: LineageId { known.has(lineage) == is_known(state, lineage) }

  // No division can serve an invitation whose lineage nobody knows, so it holds nothing up.
  absences = Absences(state)
  holds = unserved(state, absences, now).filter_map(((id, Engagement { ceremony, .. })) => {
    if not ceremony.lineages.all(it => known.has(it)) { return none }
    Hold { id, precedence: state.precedence(ceremony), visit: ceremony.visit }
  })

  Planner { now, roster, absences, homecomings: Homecomings(state, now), holds }
}

// The patrons' engagements that are waiting or missing a performer, in order of precedence and then
// of entry.
fn unserved(state: State, absences: Absences, now: Moment) -> List<(EngagementId, Engagement)> {
  claim if absences.are_current(state.absences) {
    every (id, engagement) in result {
      state.engagements.row(id) is some(row)
        and identical(row, engagement)
        and is_unserved(state, row, now)
    }
  }

  claim every id: EngagementId {
    if absences.are_current(state.absences)
        and state.engagements.row(id) is some(row)
        and is_unserved(state, row, now) {
      result.has((id, row))
    }
  }

  (state.waiting_after(now) + state.confirmed_after(now))
    .filter(((_, it)) => {
      it.ceremony.patron is not none and (it.status is :waiting or absences.leave_short(state, it))
    })
    .sorted_by(((id, it)) => (state.precedence(it.ceremony), id[..]))
}

fn known_lineages(roster: Roster) -> Set<LineageId> {
  claim every lineage: LineageId {
    result.has(lineage) == any _, performer in roster { performer.knows.has(lineage) }
  }

  var known = Set<LineageId>()
  for _, performer in roster { known.add_all(performer.knows) }
  known
}

pub fn Planner.prospect(self, state: State, id: EngagementId) -> Prospect {
  claim if succeeds and @is_current(state) and result is :behind(first) {
    holds_up(state, first, id, @now)
  }

  claim every first: EngagementId {
    if succeeds and @is_current(state) and holds_up(state, first, id, @now) {
      result is :behind(_) | :too_late
    }
  }

  claim if succeeds and @is_current(state) and result is :ready(party) {
    state.engagements.row(id) is some(row)
      and can_leave_home(state, row.ceremony.visit, party, @now)
      and are_all_present(state, row.ceremony.visit, party)
  }

  ceremony = state.engagement(id).ceremony
  if state.atlas.departure(ceremony.visit) < @now { return :too_late }
  if @holding_up(state, id).first() is some(first) { return :behind(first) }

  free = forming.candidates(@roster, ceremony, @busy_during(state, ceremony.visit))
  party = forming.form(ceremony, free, person => state.turns_as_learner(person))
  shortage = party.shortage(ceremony)
  if shortage.is_empty() { :ready(party) } else { :short(shortage) }
}

// The engagements that hold this one up, or would if it were waiting, in order of precedence.
pub fn Planner.holding_up(self, state: State, id: EngagementId) -> List<EngagementId> {
  claim every first: EngagementId {
    if succeeds and @is_current(state) { result.has(first) == holds_up(state, first, id, @now) }
  }

  ceremony = state.engagement(id).ceremony
  precedence = state.precedence(ceremony)
  @holds.filter_map(hold => {
    // Ids are in the order of entry, which settles a tie, as in `waiting_after`.
    is_ahead = (hold.precedence, hold.id[..]) < (precedence, id[..])
    if is_ahead and state.atlas.clash(hold.visit, ceremony.visit) { some(hold.id) } else { none }
  })
}

fn Planner.busy_during(self, state: State, visit: Visit) -> Set<PerformerId> {
  claim every person: PerformerId {
    if @is_current(state) and not is_too_late_to_leave(state.atlas, visit, @now) {
      can_join(state, visit, person, @now) or result.has(person)
    }
  }

  claim every person: PerformerId {
    if @is_current(state) and is_absent(state, visit, person) { result.has(person) }
  }

  var busy = @homecomings.away_at(state.atlas.departure(visit))
  busy.add_all(@absences.absent_for(state, visit))
  for (_, other) in state.confirmed_near(visit) {
    :confirmed(party) = other.status else continue
    if state.atlas.clash(visit, other.ceremony.visit) { busy.add_all(party.people()) }
  }

  busy
}
