// What the elder has said in so many words. It lets a proof tell that from what the service did by
// itself during one of the elder's requests. It's only needed within a change, so it isn't saved.
import server/store
import ./engagements { EngagementId }
import ./records { LineageId, PerformerId, Repertoire }
import ./travel { Visit }

pub type Approvals {
  // How many decisions have named each engagement.
  counts: store.Table<EngagementId, Int, store.Unsaved> = store.Table(),

  // What the elder last recorded each performer as knowing.
  recognitions: store.Table<PerformerId, ProofOnly<Repertoire>, store.Unsaved> = store.Table(),

  // When the elder last moved each engagement to.
  moves: store.Table<EngagementId, ProofOnly<Visit>, store.Unsaved> = store.Table(),
}

pub Approvals is store.Tables { may edit }

pub fn Approvals.new() -> Approvals { Approvals {} }

pub spec fn Approvals.count(self, id: EngagementId) -> Int { @counts.row(id) else 0 }

pub fn Approvals.add(edit self, ids: [EngagementId]) {
  claim every id: EngagementId {
    if ids.has(id) { @count(id) > (old self).count(id) } else { @count(id) == (old self).count(id) }
  }

  for id in ids { @counts.put(id, (@counts.get(id) else 0) + 1) }
}

pub spec fn Approvals.recognizes(self, id: PerformerId, lineage: LineageId) -> Bool {
  @recognitions.row(id) is some(knows) and knows.has(lineage)
}

pub fn Approvals.recognize(edit self, id: PerformerId, knows: Repertoire) {
  @recognitions.put(id, proof_only(knows))
}

pub spec fn Approvals.has_moved(self, id: EngagementId, visit: Visit) -> Bool {
  @moves.row(id) is some(to) and to.starts == visit.starts and to.ends == visit.ends
}

pub fn Approvals.add_move(edit self, id: EngagementId, visit: Visit) {
  @moves.put(id, proof_only(visit))
}
