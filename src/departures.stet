// Who can join a party, and when a confirmed one sets out. That's when it has to leave home, or
// sooner if one of its people comes straight from another ceremony, with no time to go home.
import ./engagements { Ceremony, Engagement, EngagementId, Party }
import ./journeys {
  alters_departure, comes_straight_on, has_set_out, is_under_way, keeps_out, way_home,
}
import ./records { PerformerId }
import ./soundness { goes }
import ./state { State }
import ./travel { Visit }

// When each person can be home, if they were called back or were at a ceremony that has ended.
// Nobody gets a new place in a party that leaves before then, wherever they may really be.
pub type Homecomings { home_at: Map<PerformerId, Moment> }

spec fn is_out(home_at: Map<PerformerId, Moment>, person: PerformerId, time: Moment) -> Bool {
  home_at.get(person) is some(home) and home > time
}

pub spec fn Homecomings.are_current(self, state: State, now: Moment) -> Bool {
  every person: PerformerId, departure: Moment {
    if departure >= now {
      is_out(@home_at, person, departure)
        == ((state.back_home.row(person) is some(home) and home > departure)
          or any id: EngagementId {
            state.engagements.row(id) is some(earlier)
              and keeps_out(state, earlier, person, departure, now)
          })
    }
  }
}

pub fn Homecomings.new(state: State, now: Moment) -> Homecomings {
  claim result.are_current(state, now)

  var home_at = state.back_home.all().to_map()
  ended = on_the_road_home(state, now)
  for at, outing in ended {
    invariant every person: PerformerId, time: Moment {
      is_out(home_at, person, time)
        == ((state.back_home.row(person) is some(home) and home > time)
          or ended[..at].any(it => it.people.has(person) and it.home > time))
    }

    keep_out(edit home_at, outing)
  }

  Homecomings { home_at }
}

fn keep_out(edit home_at: Map<PerformerId, Moment>, outing: Outing) {
  claim every person: PerformerId, time: Moment {
    is_out(home_at, person, time)
      == (is_out(old home_at, person, time) or (outing.people.has(person) and outing.home > time))
  }

  for person in outing.people {
    invariant every other: PerformerId, time: Moment {
      is_out(home_at, other, time)
        == (is_out(old home_at, other, time)
          or (outing.people.has(other) and not _rest.has(other) and outing.home > time))
    }

    home_at[person] = home_from_both(outing.home, home_at.get(person))
  }
}

// Someone who is already on one journey home isn't there any sooner for having a second.
pub fn home_from_both(home: Moment, earlier_journey: Moment?) -> Moment {
  max(home, earlier_journey else home)
}

// Who can't be home by the time that a party has to leave.
pub fn Homecomings.away_at(self, departure: Moment) -> Set<PerformerId> {
  claim every person: PerformerId { result.has(person) == is_out(@home_at, person, departure) }

  Set.of(@home_at.filter_map((person, home) => if home > departure { some(person) } else { none }))
}

// Those of its party who have had to leave home for it, or can't be home before they have to.
pub fn Homecomings.who_has_set_out(
  self,
  state: State,
  engagement: Engagement,
  now: Moment,
) -> Set<PerformerId> {
  claim every person: PerformerId {
    if @are_current(state, now) {
      result.has(person) == has_set_out(state, engagement, person, now)
    }
  }

  :confirmed(party) = engagement.status else return Set()
  departure = state.atlas.departure(engagement.ceremony.visit)
  if departure < now { party.people() } else { party.people().intersection(@away_at(departure)) }
}

// A waiting invitation counts too, once it's too late to leave home for.
pub fn Homecomings.has_party_set_out(
  self,
  state: State,
  engagement: Engagement,
  now: Moment,
) -> Bool {
  claim if @are_current(state, now) { result == is_under_way(state, engagement, now) }

  state.atlas.departure(engagement.ceremony.visit) < now
    or not @who_has_set_out(state, engagement, now).is_empty()
}

// The confirmed engagements whose party has set out by one diary and not by the other, by their
// start and then in order of entry. Ceremonies that are over don't count.
pub fn altered(before: State, after: State, now: Moment) -> List<EngagementId> {
  claim every id: EngagementId { result.has(id) == alters_departure(before, after, id, now) }

  (were_away, are_away) = (Homecomings(before, now), Homecomings(after, now))
  upcoming = before.confirmed_after(now).sorted_by(((id, it)) => (it.ceremony.visit.starts, id[..]))
  var found = List<EngagementId>()
  for at, (id, engagement) in upcoming {
    invariant every (done, _) in upcoming[..at] {
      found.has(done) or not alters_departure(before, after, done, now)
    }

    was_under_way = were_away.has_party_set_out(before, engagement, now)
    if are_away.has_party_set_out(after, engagement, now) != was_under_way { found.push(id) }
  }

  found
}

// The last moment at which the engagement can go to the `proposed` party, with nobody who is in
// that or in its present one already on the road.
pub fn last_moment(state: State, engagement: Engagement, proposed: Party) -> Moment {
  claim every person: PerformerId, time: Moment {
    if goes(proposed, person) and time <= result {
      not comes_straight_on(state, engagement.ceremony.visit, person, time)
    }
  }

  departure = state.atlas.departure(engagement.ceremony.visit)
  people = proposed.people().union(engagement.party()?.people() else Set<PerformerId>())

  // Whoever would be on the road home as the party leaves comes straight on instead, so they set
  // out when their earlier ceremony ends. That may be at any time from now until the departure.
  earlier = on_the_road_home(state, departure)
  earlier.filter(it => it.people.has_any(people)).map(it => it.visit.ends).min() else departure
}

// The ceremony from which each person has had no time to go home before this visit. If there are
// several, it's the last.
pub fn coming_straight_from(state: State, visit: Visit, now: Moment) -> Map<PerformerId, Visit> {
  var found = Map<PerformerId, Visit>()
  for outing in outings(state, state.atlas.departure(visit), ended_before: now) {
    for person in outing.people { found[person] = outing.visit }
  }

  found
}

// `home` is when its people can be home, counting from its end.
data Outing { visit: Visit, home: Moment, people: Set<PerformerId> }

spec fn Outing.is_of(self, state: State, engagement: Engagement, person: PerformerId) -> Bool {
  @visit == engagement.ceremony.visit
    and @home == @visit.ends + way_home(state.atlas, @visit)
    and @people.has(person)
}

// The confirmed ceremonies that will have ended by that time, and whose people can't be home yet.
inline fn on_the_road_home(state: State, time: Moment) -> List<Outing> {
  outings(state, time, ended_before: time)
}

// The confirmed ceremonies from which nobody can be home by `departure`, in the order that they
// end.
fn outings(state: State, departure: Moment, ended_before: Moment) -> List<Outing> {
  claim every outing in result {
    every person in outing.people {
      any id: EngagementId {
        state.engagements.row(id) is some(earlier)
          and keeps_out(state, earlier, person, departure, ended_before)
          and outing.is_of(state, earlier, person)
      }
    }
  }

  claim every id: EngagementId, person: PerformerId {
    if state.engagements.row(id) is some(earlier)
        and keeps_out(state, earlier, person, departure, ended_before) {
      result.any(outing => outing.is_of(state, earlier, person))
    }
  }

  prove every visit: Visit { way_home(state.atlas, visit) <= travel.longest_leg }

  var found = List<Outing>()
  ended = state.engagements
    .all_by(it => it.confirmed_ends)
    .after(departure - travel.longest_leg)
    .before(ended_before)
  for row in ended {
    invariant every outing in found {
      every person in outing.people {
        any id: EngagementId {
          state.engagements.row(id) is some(earlier)
            and keeps_out(state, earlier, person, departure, ended_before)
            and outing.is_of(state, earlier, person)
        }
      }
    }

    invariant every id: EngagementId, person: PerformerId {
      if state.engagements.row(id) is some(earlier)
          and keeps_out(state, earlier, person, departure, ended_before) {
        _rest.rows_left().has(id) or found.any(outing => outing.is_of(state, earlier, person))
      }
    }

    Engagement { ceremony: Ceremony { visit, .. }, status: :confirmed(party), .. } =
      row.value() else continue
    home = visit.ends + state.atlas.time_from_home(visit.place)
    if home > departure {
      prove state.engagements.row(row.key()) is some(earlier) and identical(earlier, row.value())
      prove visit.ends < ended_before
      found.push(Outing { visit, home, people: party.people() })
    }
  }

  found
}
