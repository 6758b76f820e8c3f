// Every change to the family's records and engagements. These may edit before they fail, so call
// them inside a change to the store, which then saves nothing.
import error
import ./authority { has_same_ceremonies, is_carried_out, is_fair_move }
import ./availability { Absence, AbsenceId, Absences }
import ./call_backs
import ./checks
import ./departures
import ./duties { gives_the_absent_nothing, spares_the_absent }
import ./engagements { Ceremony, Decision, Engagement, EngagementId, Party, Signature, Status }
import ./journeys {
  allows_way_back, alters_departure, carries_on_or_turns_back, keeps_away, leaves_time_to_set_out,
}
import ./records { LineageId, Patron, PatronId, Performer, PerformerId }
import ./refusals { refusal }
import ./soundness { is_sound }
import ./state { State }
import ./travel { Atlas, Minutes, Place, PlaceId, Visit }

const max_upcoming = 500

pub fn record_performer(edit state: State, id: PerformerId, performer: Performer, now: Moment) {
  // It recognizes this performer for these lineages, and nobody for anything else.
  claim every other: PerformerId, lineage: LineageId {
    if succeeds and state.approvals.recognizes(other, lineage) {
      if other == id {
        performer.knows.has(lineage)
      } else {
        (old state).approvals.recognizes(other, lineage)
      }
    }
  }

  check_lineages(state, performer.knows.keys() + performer.learning.keys())
  state.performers.put(id, performer)
  state.approvals.recognize(id, performer.knows)
  checks.check_upcoming(state, now)
}

pub fn record_patron(edit state: State, id: PatronId, patron: Patron) {
  check_lineages(state, patron.lineages)
  state.patrons.put(id, patron)
}

// Returns the engagements whose party now counts as having set out, or no longer does.
pub fn record_place(
  edit state: State,
  id: PlaceId,
  place: Place,
  now: Moment,
) -> List<EngagementId> {
  claim every other: EngagementId {
    if succeeds {
      result.has(other) == alters_departure(old state, state, other, now)
    }
  }

  before = copy state
  state.atlas.places.put(id, place)
  checks.check_upcoming(state, now)
  departures.altered(before, state, now)
}

pub fn record_road(edit state: State, from: PlaceId, to: PlaceId, minutes: Minutes, now: Moment) {
  check_place(state, from)
  check_place(state, to)
  if from == to { fail refusal(:same_place, [from]) }
  state.atlas.roads.put(travel.road_key(from, to), minutes)
  checks.check_upcoming(state, now)
}

pub fn record_absence(edit state: State, id: AbsenceId, absence: Absence) {
  person = absence.performer
  if not state.performers.has(person) { fail refusal(:unknown_performer, [person]) }
  if state.absences.get(id) is some(was) and was.performer != person {
    fail refusal(:id_in_use, [id, was.performer])
  }

  state.absences.put(id, absence)
}

pub fn remove_absence(edit state: State, id: AbsenceId) {
  if not state.absences.has(id) { fail error.not_found() }
  state.absences.remove(id)
}

pub fn enter(edit state: State, id: EngagementId, ceremony: Ceremony, now: Moment) {
  claim if succeeds {
    state.engagements.row(id) == Engagement { ceremony, status: :waiting }
  }

  check_place(state, ceremony.visit.place)
  check_lineages(state, ceremony.lineages)
  if ceremony.visit.starts <= now { fail refusal(:has_begun) }
  if state.count_upcoming(now) >= max_upcoming { fail refusal(:diary_full) }
  state.engagements.insert(id, Engagement { ceremony, status: :waiting })
}

// With `anyway`, the elder answers for the party's getting there in time.
pub fn move(
  edit state: State,
  id: EngagementId,
  starts: Moment,
  ends: Moment,
  now: Moment,
  anyway: Bool = false,
) {
  // It gets the times that were asked for, and no other engagement moves.
  claim if succeeds {
    state.engagements.row(id) is some(Engagement { ceremony: Ceremony { visit: to, .. }, .. })
      and (to.starts, to.ends) == (starts, ends)
  }

  claim state.engagements.differs_only_at((old state).engagements, id)
  claim if succeeds and is_sound(old state, now) { is_sound(state, now) }
  claim if succeeds { is_fair_move(old state, state, id, now) }
  claim if succeeds { carries_on_or_turns_back(old state, state, id, now) }
  claim if succeeds and not anyway { leaves_time_to_set_out(old state, state, id, now) }

  was = open_engagement(state, id)
  visit = Visit(was.ceremony.visit.place, starts, ends)
  moved = Engagement { ..was, ceremony: Ceremony { ..was.ceremony, visit } }
  checks.check_move(state, id, was, moved, now, anyway)

  call_backs.for_move(edit state, id, was, moved, now)
  state.engagements.put(id, moved)
  state.approvals.add_move(id, visit)
}

pub fn withdraw(edit state: State, id: EngagementId, signature: Signature) {
  if open_engagement(state, id).status is :confirmed(_) { fail refusal(:needs_elder, [id]) }
  set_status(edit state, id, :withdrawn(signature))
}

pub fn decide(edit state: State, decision: Decision, signature: Signature) {
  // It does just what the elder said, and leaves every other engagement as it was.
  claim every id: EngagementId {
    if succeeds {
      if decision.give_up.has(id) {
        state.engagements.row(id)?.status is some(:given_up(signed)) and signed == signature
      } else if decision.parties.get(id) is some(party) {
        state.engagements.row(id)?.status is some(:confirmed(sent)) and identical(sent, party)
      } else {
        identical(state.engagements.row(id), (old state).engagements.row(id))
      }
    }
  }

  claim if succeeds and is_sound(old state, signature.at) { is_sound(state, signature.at) }

  claim every id: EngagementId {
    if succeeds and (decision.give_up.has(id) or decision.parties.has(id)) {
      is_carried_out(old state, state, decision, id)
    }
  }

  // The engagements that it names count as approved, and no others.
  claim every id: EngagementId {
    if succeeds {
      (state.approvals.count(id) > (old state).approvals.count(id))
        == (decision.give_up.has(id) or decision.parties.has(id))
    }
  }

  claim every id: EngagementId {
    if succeeds { allows_way_back(old state, state, id, signature.at) }
  }

  claim every id: EngagementId {
    if succeeds { spares_the_absent(old state, state, id) }
  }

  claim keeps_away((old state).back_home, state.back_home)
  claim if succeeds { has_same_ceremonies(old state, state) }

  call_backs.for_decision(edit state, decision, signature.at)
  give_up(edit state, decision.give_up, signature)
  check_sendable(state, decision.parties, signature.at)
  send(edit state, decision.parties)
  state.approvals.add(decision.engagements())
}

fn give_up(edit state: State, ids: [EngagementId], signature: Signature) {
  claim if succeeds and is_sound(old state, signature.at) { is_sound(state, signature.at) }
  claim every id: EngagementId {
    if not ids.has(id) {
      identical(state.engagements.row(id), (old state).engagements.row(id))
    } else if succeeds {
      (old state).engagements.row(id)?.status is some(:waiting | :confirmed(_))
        and state.engagements.row(id)?.status is some(:given_up(signed))
        and signed == signature
    }
  }

  claim has_same_ceremonies(old state, state)

  for id in ids {
    _ = engagement_to_decide(state, id, signature.at)
    set_status(edit state, id, :given_up(signature))
  }
}

// The checks that go by each engagement as it is, and so have to come before its old party goes.
fn check_sendable(state: State, parties: Map<EngagementId, Party>, now: Moment) {
  claim every id: EngagementId {
    if succeeds and parties.has(id) {
      state.engagements.row(id)?.status is some(:waiting | :confirmed(_))
    }
  }

  claim every id: EngagementId {
    if succeeds and parties.get(id) is some(party) and state.engagements.row(id) is some(was) {
      gives_the_absent_nothing(state, was.ceremony.visit, was.status, party)
    }
  }

  absences = Absences(state)
  for id, party in parties {
    checks.check_absences(state, absences, id, engagement_to_decide(state, id, now), party)
  }
}

fn send(edit state: State, parties: Map<EngagementId, Party>) {
  claim every now: Moment {
    if succeeds and is_sound(old state, now) { is_sound(state, now) }
  }

  claim every id: EngagementId {
    if not parties.has(id) {
      identical(state.engagements.row(id), (old state).engagements.row(id))
    } else if succeeds {
      state.engagements.row(id)?.status is some(:confirmed(sent)) and identical(sent, parties[id])
    }
  }

  claim has_same_ceremonies(old state, state)

  // Every old party goes before any new one is checked, so that two can swap people.
  for id, _ in parties { set_status(edit state, id, :waiting) }

  for id, party in parties {
    invariant every other: EngagementId {
      if not parties.has(other) {
        identical(state.engagements.row(other), (old state).engagements.row(other))
      } else if not _rest.has(other) {
        state.engagements.row(other)?.status is some(:confirmed(sent))
          and identical(sent, parties[other])
      }
    }

    confirm(edit state, id, party)
  }
}

// Fails unless it's waiting or confirmed.
fn open_engagement(state: State, id: EngagementId) -> Engagement {
  engagement = state.engagement(id)
  if engagement.status is :withdrawn(_) | :given_up(_) { fail refusal(:closed, [id]) }
  engagement
}

// Fails unless it's open, and its ceremony isn't over.
fn engagement_to_decide(state: State, id: EngagementId, now: Moment) -> Engagement {
  claim if succeeds {
    state.engagements.row(id) is some(row)
      and identical(row, result)
      and row.status is :waiting | :confirmed(_)
  }

  engagement = open_engagement(state, id)
  if engagement.ceremony.visit.ends <= now { fail refusal(:is_over, [id]) }
  engagement
}

// The only way that an engagement gets a party.
pub fn confirm(edit state: State, id: EngagementId, party: Party) {
  claim every now: Moment {
    if succeeds and is_sound(old state, now) { is_sound(state, now) }
  }

  claim state.engagements.differs_only_at((old state).engagements, id)

  checks.check_party(state, id, state.engagement(id).ceremony, party)
  set_status(edit state, id, :confirmed(party))
}

fn set_status(edit state: State, id: EngagementId, take status: Status) {
  state.engagements.put(id, Engagement { ..state.engagement(id), status })
}

fn check_place(state: State, place: PlaceId) {
  if not state.atlas.places.has(place) { fail refusal(:unknown_place, [place]) }
}

fn check_lineages(state: State, lineages: [LineageId]) {
  for lineage in lineages {
    if not state.lineages.has(lineage) { fail refusal(:unknown_lineage, [lineage]) }
  }
}
