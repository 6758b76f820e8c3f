// Every change to the family's records and engagements. These may edit before they fail, so call
// them inside a change to the store, which then saves nothing.
import ./records { LineageId, Patron, PatronId, Performer, PerformerId }
import ./refusals { refusal }
import ./state { State }

pub fn record_performer(edit state: State, id: PerformerId, performer: Performer) {
  check_lineages(state, performer.knows.keys() + performer.learning.keys())
  state.performers.put(id, performer)
}

pub fn record_patron(edit state: State, id: PatronId, patron: Patron) {
  check_lineages(state, patron.lineages)
  state.patrons.put(id, patron)
}

fn check_lineages(state: State, lineages: [LineageId]) {
  for lineage in lineages {
    if not state.lineages.has(lineage) { fail refusal(:unknown_lineage, [lineage]) }
  }
}
