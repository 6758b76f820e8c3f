// Calls back people who have set out for a ceremony, when the elder takes them from its party,
// gives it up or puts it off. `State.back_home` then says when each can be home.
import ./departures { Homecomings, home_from_both }
import ./engagements { Decision, Engagement, EngagementId, Party }
import ./journeys { has_set_out, is_away_until, keeps_away, way_home }
import ./records { PerformerId }
import ./soundness { goes }
import ./state { Returns, State }
import ./travel { Atlas, Visit }

// `home` is when they can be home, if they turn back now.
data CallBack { person: PerformerId, home: Moment }

// They get the time for the whole way home from the visit.
spec fn brings_home(
  call_backs: [CallBack],
  person: PerformerId,
  atlas: Atlas,
  visit: Visit,
  now: Moment,
) -> Bool {
  call_backs.any(it => it.person == person and it.home >= now + way_home(atlas, visit))
}

// Calls back whoever the decision takes from a party that they have set out for. Call it before any
// of the decision is applied.
pub fn for_decision(edit state: State, decision: Decision, now: Moment) {
  claim identical(state, State { ..old state, back_home: state.back_home })
  claim keeps_away((old state).back_home, state.back_home)
  claim every id: EngagementId, person: PerformerId {
    if (old state).engagements.row(id) is some(was)
        and is_called_back(old state, decision, id, person, now) {
      is_away_until(state.back_home, person, now + way_home(state.atlas, was.ceremony.visit))
    }
  }

  claim every person: PerformerId {
    state.back_home.row(person) == (old state).back_home.row(person)
      or any id: EngagementId { is_called_back(old state, decision, id, person, now) }
  }

  // One call-back can make someone count as having set out for their next ceremony. So all are
  // found before any is saved, and their order doesn't matter.
  homecomings = Homecomings(state, now)
  var found = List<CallBack>()
  ids = decision.engagements()
  for at, id in ids {
    invariant every done in ids[..at] {
      every person: PerformerId {
        if state.engagements.row(done) is some(was)
            and is_called_back(state, decision, done, person, now) {
          brings_home(found, person, state.atlas, was.ceremony.visit, now)
        }
      }
    }

    invariant every it in found {
      any done: EngagementId { is_called_back(state, decision, done, it.person, now) }
    }

    engagement = state.engagements.get(id) else continue
    staying = (decision.parties.get(id) else Party {}).people()
    leaving = homecomings.who_has_set_out(state, engagement, now).difference(staying)
    found.append(turn_back(state, id, engagement.ceremony.visit, leaving, now))
  }

  save(edit state.back_home, found)
}

// They have set out for this engagement, and the decision gives it up or leaves them out of it.
spec fn is_called_back(
  state: State,
  decision: Decision,
  id: EngagementId,
  person: PerformerId,
  now: Moment,
) -> Bool {
  (decision.give_up.has(id) or decision.parties.has(id))
    and state.engagements.row(id) is some(engagement)
    and has_set_out(state, engagement, person, now)
    and not goes(decision.parties.get(id) else Party {}, person)
}

// Calls back whoever has set out for the engagement as it `was`, unless they would have set out by
// its new times too. Call it before the move is applied.
pub fn for_move(
  edit state: State,
  id: EngagementId,
  was: Engagement,
  moved: Engagement,
  now: Moment,
) {
  claim identical(state, State {
    ..old state,
    back_home: state.back_home,
    came_from: state.came_from,
  })

  claim keeps_away((old state).back_home, state.back_home)
  claim every person: PerformerId {
    if has_set_out(old state, was, person, now) and not has_set_out(old state, moved, person, now) {
      is_away_until(state.back_home, person, now + way_home(state.atlas, was.ceremony.visit))
    } else {
      state.back_home.row(person) == (old state).back_home.row(person)
    }
  }

  homecomings = Homecomings(state, now)
  carrying_on = homecomings.who_has_set_out(state, moved, now)
  leaving = homecomings.who_has_set_out(state, was, now).difference(carrying_on)
  found = turn_back(state, id, was.ceremony.visit, leaving, now)
  remember_roads(edit state, id, was.ceremony.visit, carrying_on, now)
  save(edit state.back_home, found)
}

// Those who carry on stay on the road that they took, which a later call-back has to allow for.
fn remember_roads(
  edit state: State,
  id: EngagementId,
  visit: Visit,
  carrying_on: Set<PerformerId>,
  now: Moment,
) {
  var came_from = origins(state, id, visit, now)
  came_from.retain((person, _) => carrying_on.has(person))
  if came_from.is_empty() { state.came_from.remove(id) } else { state.came_from.put(id, came_from) }
}

// Works out when each of these people can be home, from the visit that they have set out for.
fn turn_back(
  state: State,
  id: EngagementId,
  visit: Visit,
  people: Set<PerformerId>,
  now: Moment,
) -> List<CallBack> {
  claim every person in people { brings_home(result, person, state.atlas, visit, now) }
  claim every call_back in result { people.has(call_back.person) }

  if people.is_empty() { return [] }
  came_from = origins(state, id, visit, now)
  people.map(person => {
    // Someone who is between two places goes on to the second before they turn for home.
    arrival =
      came_from.get(person).map(it => it.ends + state.atlas.time_between(it.place, visit.place))
    CallBack { person, home: max(now, arrival else now) + state.atlas.time_from_home(visit.place) }
  })
}

// The last ceremony from which each person has had no time to go home before this engagement,
// whether by these times or by those that it had when they set out.
fn origins(state: State, id: EngagementId, visit: Visit, now: Moment) -> Map<PerformerId, Visit> {
  var found = state.came_from.get(id) else Map<PerformerId, Visit>()
  for person, earlier in departures.coming_straight_from(state, visit, now) {
    if found.get(person) is some(noted) and noted.ends > earlier.ends { continue }
    found[person] = earlier
  }

  found
}

fn save(edit back_home: Returns, call_backs: [CallBack]) {
  claim keeps_away(old back_home, back_home)
  claim every it in call_backs { is_away_until(back_home, it.person, it.home) }
  claim every person: PerformerId {
    back_home.row(person) == (old back_home).row(person)
      or call_backs.any(it => it.person == person and back_home.row(person) == it.home)
  }

  for it in call_backs {
    back_home.put(it.person, home_from_both(it.home, back_home.get(it.person)))
  }
}
