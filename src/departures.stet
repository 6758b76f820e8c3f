// Who can join a party, and when a confirmed one sets out. That's when it has to leave home, or
// sooner if one of its people comes straight from another ceremony, with no time to go home.
import ./engagements { Ceremony, Decision, Engagement, EngagementId, Party }
import ./journeys {
  alters_departure, comes_straight_on, has_set_out, is_under_way, keeps_out, way_home,
}
import ./records { PerformerId }
import ./soundness { goes }
import ./state { State }
import ./travel { Visit }

// When each person can be home, if they were called back or were at a ceremony that has ended.
// Nobody gets a new place in a party that leaves before then, wherever they may really be.
pub type Homecomings { home_at: Map<PerformerId, Moment> }

spec fn is_out(home_at: Map<PerformerId, Moment>, person: PerformerId, time: Moment) -> Bool {
  home_at.get(person) is some(home) and home > time
}

pub spec fn Homecomings.are_current(self, state: State, now: Moment) -> Bool {
  every person: PerformerId, departure: Moment {
    if departure >= now {
      is_out(@home_at, person, departure)
        == ((state.back_home.row(person) is some(home) and home > departure)
          or any id: EngagementId {
            state.engagements.row(id) is some(earlier)
              and keeps_out(state, earlier, person, departure, now)
          })
    }
  }
}

pub fn Homecomings.new(state: State, now: Moment) -> Homecomings {
  claim result.are_current(state, now)

  var home_at = state.back_home.all().to_map()
  ended = outings(state, now, ended_before: now)
  for at, outing in ended {
    invariant every person: PerformerId, time: Moment {
      is_out(home_at, person, time)
        == ((state.back_home.row(person) is some(home) and home > time)
          or ended[..at].any(it => it.people.has(person) and it.home > time))
    }

    keep_out(edit home_at, outing)
  }

  Homecomings { home_at }
}

fn keep_out(edit home_at: Map<PerformerId, Moment>, outing: Outing) {
  claim every person: PerformerId, time: Moment {
    is_out(home_at, person, time)
      == (is_out(old home_at, person, time) or (outing.people.has(person) and outing.home > time))
  }

  for person in outing.people {
    invariant every other: PerformerId, time: Moment {
      is_out(home_at, other, time)
        == (is_out(old home_at, other, time)
          or (outing.people.has(other) and not _rest.has(other) and outing.home > time))
    }

    home_at[person] = max(outing.home, home_at.get(person) else outing.home)
  }
}

// Who can't be home by the time that a party has to leave.
pub fn Homecomings.away_at(self, departure: Moment) -> Set<PerformerId> {
  claim every person: PerformerId { result.has(person) == is_out(@home_at, person, departure) }

  Set.of(@home_at.filter_map((person, home) => if home > departure { some(person) } else { none }))
}

pub fn Homecomings.has_party_set_out(
  self,
  state: State,
  engagement: Engagement,
  now: Moment,
) -> Bool {
  claim if @are_current(state, now) { result == is_under_way(state, engagement, now) }

  departure = state.atlas.departure(engagement.ceremony.visit)
  departure < now
    or (engagement.party() is some(party) and party.people().has_any(@away_at(departure)))
}

// The confirmed engagements whose party has set out by one diary and not by the other, by their
// start and then in order of entry. Ceremonies that are over don't count.
pub fn altered(before: State, after: State, now: Moment) -> List<EngagementId> {
  claim every id: EngagementId { result.has(id) == alters_departure(before, after, id, now) }

  (were_away, are_away) = (Homecomings(before, now), Homecomings(after, now))
  upcoming = before.confirmed_after(now).sorted_by(((id, it)) => (it.ceremony.visit.starts, id[..]))
  var found = List<EngagementId>()
  for at, (id, engagement) in upcoming {
    invariant every (done, _) in upcoming[..at] {
      found.has(done) or not alters_departure(before, after, done, now)
    }

    was_under_way = were_away.has_party_set_out(before, engagement, now)
    if are_away.has_party_set_out(after, engagement, now) != was_under_way { found.push(id) }
  }

  found
}

// The last moment at which the engagement can go to the `proposed` party, with nobody who is in
// that or in its present one already on the road.
pub fn last_moment(state: State, engagement: Engagement, proposed: Party) -> Moment {
  claim every person: PerformerId, time: Moment {
    if goes(proposed, person) and time <= result {
      not comes_straight_on(state, engagement.ceremony.visit, person, time)
    }
  }

  departure = state.atlas.departure(engagement.ceremony.visit)
  people = proposed.people().union(engagement.party()?.people() else Set<PerformerId>())
  earlier = outings(state, departure, ended_before: departure)
  earlier.filter(it => it.people.has_any(people)).map(it => it.visit.ends).min() else departure
}

// Those of the party who have set out for it, and when each could be home if called back now.
pub fn on_the_way(
  state: State,
  id: EngagementId,
  engagement: Engagement,
  now: Moment,
) -> Map<PerformerId, Moment> {
  spec earliest = now + way_home(state.atlas, engagement.ceremony.visit)
  claim every person: PerformerId {
    result.has(person) == has_set_out(state, engagement, person, now)
  }

  claim every _, home in result { home >= earliest }

  var home_at = Map<PerformerId, Moment>()
  party = engagement.party() else return home_at
  visit = engagement.ceremony.visit
  departure = state.atlas.departure(visit)
  earlier = outings(state, departure, ended_before: now)
  came_from = origins(state, id, visit, now)
  people = party.people()
  for person in people {
    invariant every _, home in home_at { home >= earliest }
    invariant every other: PerformerId {
      home_at.has(other) == (not _rest.has(other) and has_set_out(state, engagement, other, now))
    }

    is_coming_on = earlier.any(outing => outing.people.has(person))
    is_coming_back = state.back_home.get(person) is some(home) and home > departure
    if now <= departure and not is_coming_on and not is_coming_back { continue }

    // Someone who is between two places goes on to the second before they turn for home.
    arrival =
      came_from.get(person).map(it => it.ends + state.atlas.time_between(it.place, visit.place))
    home_at[person] = max(now, arrival else now) + state.atlas.time_from_home(visit.place)
  }

  home_at
}

// Those whom the decision takes from a party that they have set out for, and when each can be home.
pub fn called_back_by(state: State, decision: Decision, now: Moment) -> Map<PerformerId, Moment> {
  claim every id: EngagementId {
    if decision.give_up.has(id) or decision.parties.has(id) {
      allows_for(result, state, decision, id, now)
    }
  }

  var home_at = Map<PerformerId, Moment>()
  ids = decision.engagements()
  for at, id in ids {
    invariant every done in ids[..at] { allows_for(home_at, state, decision, done, now) }

    engagement = state.engagements.get(id) else continue
    staying = decision.parties.get(id) else Party {}
    turn_back(edit home_at, on_the_way(state, id, engagement, now), staying)
  }

  home_at
}

fn turn_back(
  edit home_at: Map<PerformerId, Moment>,
  on_the_way: Map<PerformerId, Moment>,
  staying: Party,
) {
  claim every person: PerformerId {
    if on_the_way.get(person) is some(home) and not goes(staying, person) {
      home_at.get(person) == max(home, (old home_at).get(person) else home)
    } else {
      home_at.get(person) == (old home_at).get(person)
    }
  }

  staying_people = staying.people()
  for person, home in on_the_way {
    if not staying_people.has(person) { home_at[person] = max(home, home_at.get(person) else home) }
  }
}

// Whoever has set out for this engagement stays in its party, or gets the time for the way home.
spec fn allows_for(
  home_at: Map<PerformerId, Moment>,
  state: State,
  decision: Decision,
  id: EngagementId,
  now: Moment,
) -> Bool {
  engagement = state.engagements.row(id) else return true
  every person: PerformerId {
    if has_set_out(state, engagement, person, now)
        and not goes(decision.parties.get(id) else Party {}, person) {
      home_at.get(person) is some(home)
        and home >= now + way_home(state.atlas, engagement.ceremony.visit)
    }
  }
}

// The last ceremony from which each person has had no time to go home before this engagement,
// whether by these times or by those that it had when they set out.
pub fn origins(
  state: State,
  id: EngagementId,
  visit: Visit,
  now: Moment,
) -> Map<PerformerId, Visit> {
  var found = state.came_from.get(id) else Map<PerformerId, Visit>()
  for outing in outings(state, state.atlas.departure(visit), ended_before: now) {
    for person in outing.people {
      if found.get(person) is some(noted) and noted.ends > outing.visit.ends { continue }
      found[person] = outing.visit
    }
  }

  found
}

// `home` is when its people can be home, counting from its end.
data Outing { visit: Visit, home: Moment, people: Set<PerformerId> }

spec fn Outing.is_of(self, state: State, engagement: Engagement, person: PerformerId) -> Bool {
  @visit == engagement.ceremony.visit
    and @home == @visit.ends + way_home(state.atlas, @visit)
    and @people.has(person)
}

// The confirmed ceremonies from which nobody can be home by `departure`, in the order that they
// end.
fn outings(state: State, departure: Moment, ended_before: Moment) -> List<Outing> {
  claim every outing in result {
    every person in outing.people {
      any id: EngagementId {
        state.engagements.row(id) is some(earlier)
          and keeps_out(state, earlier, person, departure, ended_before)
          and outing.is_of(state, earlier, person)
      }
    }
  }

  claim every id: EngagementId, person: PerformerId {
    if state.engagements.row(id) is some(earlier)
        and keeps_out(state, earlier, person, departure, ended_before) {
      result.any(outing => outing.is_of(state, earlier, person))
    }
  }

  prove every visit: Visit { way_home(state.atlas, visit) <= travel.longest_leg }

  var found = List<Outing>()
  ended = state.engagements
    .all_by(it => it.confirmed_ends)
    .after(departure - travel.longest_leg)
    .before(ended_before)
  for row in ended {
    invariant every outing in found {
      every person in outing.people {
        any id: EngagementId {
          state.engagements.row(id) is some(earlier)
            and keeps_out(state, earlier, person, departure, ended_before)
            and outing.is_of(state, earlier, person)
        }
      }
    }

    invariant every id: EngagementId, person: PerformerId {
      if state.engagements.row(id) is some(earlier)
          and keeps_out(state, earlier, person, departure, ended_before) {
        _rest.rows_left().has(id) or found.any(outing => outing.is_of(state, earlier, person))
      }
    }

    Engagement { ceremony: Ceremony { visit, .. }, status: :confirmed(party), .. } =
      row.value() else continue
    home = visit.ends + state.atlas.time_from_home(visit.place)
    if home > departure {
      prove state.engagements.row(row.key()) is some(earlier) and identical(earlier, row.value())
      prove visit.ends < ended_before
      found.push(Outing { visit, home, people: party.people() })
    }
  }

  found
}
