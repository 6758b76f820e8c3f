// Gives the elder a choice of leads. Once a way has offered someone as the lead of the ceremony
// that is asking, the later ways of its kind don't make them its lead.
import ./board { Board, asking_site, lead_post }
import ./engagements { Decision }
import ./forming { Candidate }
import ./records { LineageId, PerformerId }
import ./search { Person, PostNumber }

// Whoever recites `lineage` leads.
pub type Leads { lineage: LineageId, pub readonly offered: Set<PerformerId> = Set() }

pub fn Leads.new(board: Board) -> Leads {
  Leads { lineage: board.stops[asking_site].ceremony.lineages[0] }
}

pub fn Leads.add_from(edit self, board: Board, way: Decision) {
  @offered.add(way.parties[board.asking].reciters[@lineage])
}

// The search may give those who were offered any other post.
pub fn Leads.barred_moves(self, board: Board) -> Set<(PostNumber, Person)> {
  Set.of(
    @offered.map(id => (lead_post, board.people.find(id) else panic("a lead is on the roster")))
  )
}

// In cover by free people, those who were offered take over none of the missing people's duties.
pub fn Leads.stand_ins_among(self, free: [Candidate]) -> List<Candidate> {
  claim every candidate in result { free.has(candidate) }

  free.filter(it => not @offered.has(it.id))
}

// They may be the learner, or take over any of a learner's duties but leading.
pub fn Leads.helpers_among(self, free: [Candidate]) -> List<Candidate> {
  claim every candidate in result { free.any(it => it.id == candidate.id) }

  free.map(it => Candidate {
    ..it,
    recites: it.recites.filter(lineage => lineage != @lineage or not @offered.has(it.id)),
  })
}
