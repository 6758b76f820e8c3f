// Every change to the family's records and engagements. These may edit before they fail, so call
// them inside a change to the store, which then saves nothing.
import ./engagements { Ceremony, Engagement, EngagementId, Signature }
import ./records { LineageId, Patron, PatronId, Performer, PerformerId }
import ./refusals { refusal }
import ./state { State }
import ./travel { Minutes, Place, PlaceId }

const max_upcoming = 500

pub fn record_performer(edit state: State, id: PerformerId, performer: Performer) {
  check_lineages(state, performer.knows.keys() + performer.learning.keys())
  state.performers.put(id, performer)
}

pub fn record_patron(edit state: State, id: PatronId, patron: Patron) {
  check_lineages(state, patron.lineages)
  state.patrons.put(id, patron)
}

pub fn record_place(edit state: State, id: PlaceId, place: Place) {
  state.atlas.places.put(id, place)
}

pub fn record_road(edit state: State, from: PlaceId, to: PlaceId, minutes: Minutes) {
  check_place(state, from)
  check_place(state, to)
  if from == to { fail refusal(:same_place, [from]) }
  state.atlas.roads.put(travel.road_key(from, to), minutes)
}

pub fn enter(edit state: State, id: EngagementId, ceremony: Ceremony, now: Moment) {
  check_place(state, ceremony.visit.place)
  check_lineages(state, ceremony.lineages)
  if ceremony.visit.starts <= now { fail refusal(:has_begun) }
  if state.count_upcoming(now) >= max_upcoming { fail refusal(:diary_full) }
  state.engagements.insert(id, Engagement { ceremony, status: :waiting })
}

pub fn withdraw(edit state: State, id: EngagementId, signature: Signature) {
  engagement = state.engagement(id)
  match engagement.status {
    :waiting =>
      state.engagements.put(id, Engagement { ..engagement, status: :withdrawn(signature) })
    :withdrawn(_) => fail refusal(:closed, [id])
  }
}

fn check_place(state: State, place: PlaceId) {
  if not state.atlas.places.has(place) { fail refusal(:unknown_place, [place]) }
}

fn check_lineages(state: State, lineages: [LineageId]) {
  for lineage in lineages {
    if not state.lineages.has(lineage) { fail refusal(:unknown_lineage, [lineage]) }
  }
}
