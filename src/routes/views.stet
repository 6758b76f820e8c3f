// How an engagement is shown to the family.
import json { Json }
import ../engagements { Engagement, EngagementId, Occasion, Party, Signature }
import ../records { LineageId, PatronId, PerformerId }
import ../state { State }
import ../travel { PlaceId }

pub type StatusName = waiting | confirmed | withdrawn | given_up

pub data EngagementView {
  id: EngagementId,
  status: StatusName,
  occasion: Occasion,
  host: Text,
  patron: PatronId?,
  place: PlaceId,
  starts: Moment,
  ends: Moment,
  lineages: List<LineageId>,
  singers: Int,
  musicians: Int,
  lead: PerformerId?,
  party: Party?,
  closed: Signature?,
}

pub EngagementView is Json

pub fn EngagementView.new(id: EngagementId, engagement: Engagement) -> EngagementView {
  ceremony = engagement.ceremony
  (status, closed): (StatusName, Signature?) = match engagement.status {
    :waiting => (:waiting, none)
    :confirmed(_) => (:confirmed, none)
    :withdrawn(signature) => (:withdrawn, signature)
    :given_up(signature) => (:given_up, signature)
  }

  EngagementView {
    id,
    status,
    occasion: ceremony.occasion,
    host: ceremony.host,
    patron: ceremony.patron,
    place: ceremony.visit.place,
    starts: ceremony.visit.starts,
    ends: ceremony.visit.ends,
    lineages: ceremony.lineages,
    singers: ceremony.singers,
    musicians: ceremony.musicians,
    lead: engagement.party()?.lead(ceremony),
    party: engagement.party(),
    closed,
  }
}

pub fn engagement(state: State, id: EngagementId) -> EngagementView {
  EngagementView(id, state.engagement(id))
}
