// Every change to the family's records and engagements. These may edit before they fail, so call
// them inside a change to the store, which then saves nothing.
import ./checks
import ./engagements { Ceremony, Decision, Engagement, EngagementId, Party, Signature, Status }
import ./records { LineageId, Patron, PatronId, Performer, PerformerId }
import ./refusals { refusal }
import ./soundness { is_sound }
import ./state { State }
import ./travel { Minutes, Place, PlaceId }

const max_upcoming = 500

pub fn record_performer(edit state: State, id: PerformerId, performer: Performer, now: Moment) {
  check_lineages(state, performer.knows.keys() + performer.learning.keys())
  state.performers.put(id, performer)
  checks.check_upcoming(state, now)
}

pub fn record_patron(edit state: State, id: PatronId, patron: Patron) {
  check_lineages(state, patron.lineages)
  state.patrons.put(id, patron)
}

pub fn record_place(edit state: State, id: PlaceId, place: Place, now: Moment) {
  state.atlas.places.put(id, place)
  checks.check_upcoming(state, now)
}

pub fn record_road(edit state: State, from: PlaceId, to: PlaceId, minutes: Minutes, now: Moment) {
  check_place(state, from)
  check_place(state, to)
  if from == to { fail refusal(:same_place, [from]) }
  state.atlas.roads.put(travel.road_key(from, to), minutes)
  checks.check_upcoming(state, now)
}

pub fn enter(edit state: State, id: EngagementId, ceremony: Ceremony, now: Moment) {
  check_place(state, ceremony.visit.place)
  check_lineages(state, ceremony.lineages)
  if ceremony.visit.starts <= now { fail refusal(:has_begun) }
  if state.count_upcoming(now) >= max_upcoming { fail refusal(:diary_full) }
  state.engagements.insert(id, Engagement { ceremony, status: :waiting })
}

pub fn withdraw(edit state: State, id: EngagementId, signature: Signature) {
  match state.engagement(id).status {
    :waiting => set_status(edit state, id, :withdrawn(signature))
    :confirmed(_) => fail refusal(:needs_elder, [id])
    :withdrawn(_) | :given_up(_) => fail refusal(:closed, [id])
  }
}

pub fn decide(edit state: State, decision: Decision, signature: Signature) {
  claim if succeeds and is_sound(old state, signature.at) { is_sound(state, signature.at) }

  for id in decision.give_up { call_back(edit state, id, Party {}, signature.at) }
  for id, party in decision.parties { call_back(edit state, id, party, signature.at) }

  for id in decision.give_up {
    disband(edit state, id, signature.at)
    set_status(edit state, id, :given_up(signature))
  }

  // Every old party goes before any new one is checked, so that two can swap people.
  for id, _ in decision.parties { disband(edit state, id, signature.at) }
  for id, party in decision.parties { confirm(edit state, id, party) }
}

// If the engagement's party has set out, notes when those who aren't in `staying` can be home.
fn call_back(edit state: State, id: EngagementId, staying: Party, now: Moment) {
  engagement = state.engagement(id)
  party = engagement.party() else return
  visit = engagement.ceremony.visit
  if now <= state.atlas.departure(visit) { return }

  home = now + state.atlas.time_from_home(visit.place)
  for person in party.people().difference(staying.people()) {
    state.back_home.put(person, max(home, state.back_home.get(person) else home))
  }
}

// Leaves an open engagement waiting, with no party.
fn disband(edit state: State, id: EngagementId, now: Moment) {
  engagement = state.engagement(id)
  if engagement.status is :withdrawn(_) | :given_up(_) { fail refusal(:closed, [id]) }
  if engagement.ceremony.visit.ends <= now { fail refusal(:is_over, [id]) }
  set_status(edit state, id, :waiting)
}

// The only way that an engagement gets a party.
pub fn confirm(edit state: State, id: EngagementId, party: Party) {
  claim every now: Moment {
    if succeeds and is_sound(old state, now) { is_sound(state, now) }
  }

  checks.check_party(state, id, state.engagement(id).ceremony, party)
  set_status(edit state, id, :confirmed(party))
}

fn set_status(edit state: State, id: EngagementId, take status: Status) {
  state.engagements.put(id, Engagement { ..state.engagement(id), status })
}

fn check_place(state: State, place: PlaceId) {
  if not state.atlas.places.has(place) { fail refusal(:unknown_place, [place]) }
}

fn check_lineages(state: State, lineages: [LineageId]) {
  for lineage in lineages {
    if not state.lineages.has(lineage) { fail refusal(:unknown_lineage, [lineage]) }
  }
}
