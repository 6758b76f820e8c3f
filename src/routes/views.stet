// How an engagement is shown to the family.
import json { Json }
import ../availability { Absences }
import ../booking
import ../engagements { Engagement, EngagementId, Occasion, Party, Shortage, Signature }
import ../records { LineageId, PatronId, PerformerId }
import ../state { State }
import ../travel { PlaceId }

pub type StatusName = waiting | confirmed | withdrawn | given_up

pub type Obstacle = too_late | behind_patron(Ahead) | short_of_people(Lack)
pub Obstacle is Json { tag = :member("reason") }

pub data Ahead { engagement: EngagementId }
pub data Lack { short: Shortage }

pub data EngagementView {
  id: EngagementId,
  status: StatusName,
  occasion: Occasion,
  host: Text,
  patron: PatronId?,
  place: PlaceId,
  starts: Moment,
  ends: Moment,
  lineages: List<LineageId>,
  singers: Int,
  musicians: Int,
  lead: PerformerId?,
  party: Party?,
  missing: List<PerformerId>?,
  closed: Signature?,
  obstacle: Obstacle? = none,
}

pub EngagementView is Json

pub fn EngagementView.new(
  state: State,
  absences: Absences,
  id: EngagementId,
  engagement: Engagement,
) -> EngagementView {
  ceremony = engagement.ceremony
  (status, closed): (StatusName, Signature?) = match engagement.status {
    :waiting => (:waiting, none)
    :confirmed(_) => (:confirmed, none)
    :withdrawn(signature) => (:withdrawn, signature)
    :given_up(signature) => (:given_up, signature)
  }

  EngagementView {
    id,
    status,
    occasion: ceremony.occasion,
    host: ceremony.host,
    patron: ceremony.patron,
    place: ceremony.visit.place,
    starts: ceremony.visit.starts,
    ends: ceremony.visit.ends,
    lineages: ceremony.lineages,
    singers: ceremony.singers,
    musicians: ceremony.musicians,
    lead: engagement.party()?.lead(ceremony),
    party: engagement.party(),
    missing: if status is :confirmed { absences.missing_from(state, engagement) } else { none },
    closed,
  }
}

// This also says why a waiting invitation has no party, which a list leaves out.
pub fn engagement(state: State, id: EngagementId, now: Moment) -> EngagementView {
  found = state.engagement(id)
  var view = EngagementView(state, Absences(state), id, found)
  if found.status is :waiting {
    view.obstacle = match booking.Planner(state, now).prospect(state, id) {
      :ready(_) => none
      :too_late => :too_late
      :behind(first) => :behind_patron(Ahead { engagement: first })
      :short(short) => :short_of_people(Lack { short })
    }
  }

  view
}
