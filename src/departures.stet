// When a confirmed party sets out. That's when it has to leave home, or sooner if one of its people
// comes straight from another ceremony, since they can't be home in between.
import ./engagements { Ceremony, Engagement, EngagementId }
import ./journeys { comes_straight_on, has_set_out, is_under_way, keeps_out, way_home }
import ./records { PerformerId }
import ./state { State }
import ./travel { Visit }

// The last moment at which the party's plans can change with nobody already on the way to it.
pub fn last_moment(state: State, engagement: Engagement) -> Moment {
  departure = state.atlas.departure(engagement.ceremony.visit)
  people = engagement.party()?.people() else return departure
  earlier = outings(state, departure, ended_before: departure)
  earlier.first_where(outing => outing.people.has_any(people))?.visit.ends else departure
}

pub fn has_party_set_out(state: State, engagement: Engagement, now: Moment) -> Bool {
  claim result == is_under_way(state, engagement, now)

  state.atlas.departure(engagement.ceremony.visit) < now
    or not on_the_way(state, engagement, now).is_empty()
}

// Those of the party who have set out for it, and when each could be home if called back now.
pub fn on_the_way(state: State, engagement: Engagement, now: Moment) -> Map<PerformerId, Moment> {
  spec earliest = now + way_home(state.atlas, engagement.ceremony.visit)
  claim every person: PerformerId {
    result.has(person) == has_set_out(state, engagement, person, now)
  }

  claim every _, home in result { home >= earliest }

  var home_at = Map<PerformerId, Moment>()
  party = engagement.party() else return home_at
  visit = engagement.ceremony.visit
  departure = state.atlas.departure(visit)
  earlier = outings(state, departure, ended_before: now)
  people = party.people()
  for person in people {
    invariant every _, home in home_at { home >= earliest }
    invariant every other: PerformerId {
      home_at.has(other) == (not _rest.has(other) and has_set_out(state, engagement, other, now))
    }

    last = earlier.last_where(outing => outing.people.has(person))
    prove (last is not none) == comes_straight_on(state, visit, person, now)
    is_coming_back = state.back_home.get(person) is some(home) and home > departure
    if now <= departure and last is none and not is_coming_back { continue }

    // Someone who is between two places goes on to the second before they turn for home.
    arrival = last.map(it => it.visit.ends + state.atlas.time_between(it.visit.place, visit.place))
    home_at[person] = max(now, arrival else now) + state.atlas.time_from_home(visit.place)
  }

  home_at
}

data Outing { visit: Visit, people: Set<PerformerId> }

// The confirmed ceremonies from which nobody can be home by `departure`, in the order that they
// end.
fn outings(state: State, departure: Moment, ended_before: Moment) -> List<Outing> {
  claim every person: PerformerId {
    result.any(outing => outing.people.has(person)) == any id: EngagementId {
      state.engagements.row(id) is some(earlier)
        and keeps_out(state, earlier, person, departure, ended_before)
    }
  }

  prove every visit: Visit { way_home(state.atlas, visit) <= travel.longest_leg }

  var found = List<Outing>()
  ended = state.engagements
    .all_by(it => it.confirmed_ends)
    .after(departure - travel.longest_leg)
    .before(ended_before)
  for row in ended {
    invariant every outing in found {
      every person in outing.people {
        any id: EngagementId {
          state.engagements.row(id) is some(earlier)
            and keeps_out(state, earlier, person, departure, ended_before)
        }
      }
    }

    invariant every id: EngagementId, person: PerformerId {
      if state.engagements.row(id) is some(earlier)
          and keeps_out(state, earlier, person, departure, ended_before) {
        _rest.rows_left().has(id) or found.any(outing => outing.people.has(person))
      }
    }

    Engagement { ceremony: Ceremony { visit, .. }, status: :confirmed(party) } =
      row.value() else continue
    if visit.ends + state.atlas.time_from_home(visit.place) > departure {
      prove state.engagements.row(row.key()) is some(earlier) and identical(earlier, row.value())
      prove visit.ends < ended_before
      found.push(Outing { visit, people: party.people() })
    }
  }

  found
}
