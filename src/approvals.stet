// How many of the elder's decisions have named each engagement. It lets a proof tell what the elder
// decided from what the service did by itself during one of the elder's requests. Only the start
// and the end of one change are compared, so it isn't saved.
import server/store
import ./engagements { EngagementId }

pub type Approvals { counts: store.Table<EngagementId, Int, store.Unsaved> = store.Table() }
pub Approvals is store.Tables { may edit }

pub fn Approvals.new() -> Approvals { Approvals {} }

pub spec fn Approvals.count(self, id: EngagementId) -> Int { @counts.row(id) else 0 }

pub fn Approvals.add(edit self, ids: [EngagementId]) {
  claim every id: EngagementId {
    if ids.has(id) { @count(id) > (old self).count(id) } else { @count(id) == (old self).count(id) }
  }

  for id in ids { @counts.put(id, (@counts.get(id) else 0) + 1) }
}
