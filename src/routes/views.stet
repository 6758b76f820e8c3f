// How an engagement is shown to the family.
import json { Json }
import ../engagements { Engagement, EngagementId, Occasion, Signature }
import ../records { LineageId, PatronId }
import ../state { State }
import ../travel { PlaceId }

pub type StatusName = waiting | withdrawn

pub data EngagementView {
  id: EngagementId,
  status: StatusName,
  occasion: Occasion,
  host: Text,
  patron: PatronId?,
  place: PlaceId,
  starts: Moment,
  ends: Moment,
  lineages: List<LineageId>,
  singers: Int,
  musicians: Int,
  closed: Signature?,
}

pub EngagementView is Json

pub fn EngagementView.new(id: EngagementId, engagement: Engagement) -> EngagementView {
  ceremony = engagement.ceremony
  (status, closed): (StatusName, Signature?) = match engagement.status {
    :waiting => (:waiting, none)
    :withdrawn(signature) => (:withdrawn, signature)
  }

  EngagementView {
    id,
    status,
    occasion: ceremony.occasion,
    host: ceremony.host,
    patron: ceremony.patron,
    place: ceremony.visit.place,
    starts: ceremony.visit.starts,
    ends: ceremony.visit.ends,
    lineages: ceremony.lineages,
    singers: ceremony.singers,
    musicians: ceremony.musicians,
    closed,
  }
}

pub fn engagement(state: State, id: EngagementId) -> EngagementView {
  EngagementView(id, state.engagement(id))
}
