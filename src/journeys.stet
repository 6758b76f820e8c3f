// Who can leave home in time, in the words of NOTES.md. Only proofs use this, and it calls none of
// the code that it judges.
import ./engagements { Engagement, EngagementId, Party }
import ./records { PerformerId }
import ./soundness { goes }
import ./state { Returns, State }
import ./travel { Atlas, Visit }

// A place that isn't recorded counts as being as far away as any can be.
pub spec fn way_home(atlas: Atlas, visit: Visit) -> Duration {
  1m * (atlas.places.row(visit.place)?.minutes_from_home else 4_320)
}

pub spec fn is_too_late_to_leave(atlas: Atlas, visit: Visit, now: Moment) -> Bool {
  visit.starts - way_home(atlas, visit) < now
}

pub spec fn is_in_party(engagement: Engagement?, person: PerformerId) -> Bool {
  engagement?.status is some(:confirmed(party)) and goes(party, person)
}

// They weren't called back from a journey, or will be home by the time that this party has to
// leave.
pub spec fn is_home_for(state: State, visit: Visit, person: PerformerId) -> Bool {
  state.back_home.row(person) is not some(home)
    or home <= visit.starts - way_home(state.atlas, visit)
}

// They can be home when this party has to leave, after any call-back and after every ceremony of
// theirs that has ended.
pub spec fn can_join(state: State, visit: Visit, person: PerformerId, now: Moment) -> Bool {
  is_home_for(state, visit, person) and not comes_straight_on(state, visit, person, now)
}

pub spec fn can_leave_home(state: State, visit: Visit, party: Party, now: Moment) -> Bool {
  not is_too_late_to_leave(state.atlas, visit, now) and every person: PerformerId {
    if goes(party, person) { can_join(state, visit, person, now) }
  }
}

// They were at this ceremony, which is over, and can't be home from it by `departure`.
pub spec fn keeps_out(
  state: State,
  earlier: Engagement,
  person: PerformerId,
  departure: Moment,
  now: Moment,
) -> Bool {
  visit = earlier.ceremony.visit
  is_in_party(earlier, person)
    and visit.ends < now
    and visit.ends + way_home(state.atlas, visit) > departure
}

pub spec fn comes_straight_on(
  state: State,
  visit: Visit,
  person: PerformerId,
  now: Moment,
) -> Bool {
  any id: EngagementId {
    state.engagements.row(id) is some(earlier)
      and keeps_out(state, earlier, person, visit.starts - way_home(state.atlas, visit), now)
  }
}

// They're in its party, and have left home for it or are staying away until it.
pub spec fn has_set_out(
  state: State,
  engagement: Engagement,
  person: PerformerId,
  now: Moment,
) -> Bool {
  visit = engagement.ceremony.visit
  is_in_party(engagement, person)
    and (is_too_late_to_leave(state.atlas, visit, now) or not can_join(state, visit, person, now))
}

// A party has set out once any of its people has.
pub spec fn is_under_way(state: State, engagement: Engagement, now: Moment) -> Bool {
  is_too_late_to_leave(state.atlas, engagement.ceremony.visit, now)
    or any person: PerformerId { has_set_out(state, engagement, person, now) }
}

// A confirmed party whose ceremony isn't over has set out by one diary, and not by the other.
pub spec fn alters_departure(before: State, after: State, id: EngagementId, now: Moment) -> Bool {
  before.engagements.row(id) is some(engagement)
    and engagement.status is :confirmed(_)
    and engagement.ceremony.visit.ends > now
    and is_under_way(before, engagement, now) != is_under_way(after, engagement, now)
}

// They count as away until `time` at least.
pub spec fn is_away_until(back_home: Returns, person: PerformerId, time: Moment) -> Bool {
  back_home.row(person) is some(home) and home >= time
}

// Nobody counts as being home sooner than they did.
pub spec fn keeps_away(before: Returns, after: Returns) -> Bool {
  every person: PerformerId {
    if before.row(person) is some(home) { is_away_until(after, person, home) }
  }
}

// Anyone who is taken from this party after they have set out gets the time for the whole way home.
pub spec fn allows_way_back(before: State, after: State, id: EngagementId, now: Moment) -> Bool {
  was = before.engagements.row(id) else return true
  visit = was.ceremony.visit
  every person: PerformerId {
    if has_set_out(before, was, person, now)
        and not is_in_party(after.engagements.row(id), person) {
      is_away_until(after.back_home, person, now + way_home(before.atlas, visit))
    }
  }
}

// Anyone who had set out for this ceremony still has, or gets the time for the whole way home.
pub spec fn carries_on_or_turns_back(
  before: State,
  after: State,
  id: EngagementId,
  now: Moment,
) -> Bool {
  was = before.engagements.row(id) else return true
  moved = after.engagements.row(id) else return false
  every person: PerformerId {
    if has_set_out(before, was, person, now) {
      has_set_out(after, moved, person, now)
        or is_away_until(after.back_home, person, now + way_home(before.atlas, was.ceremony.visit))
    }
  }
}

// Anyone in its party who hadn't set out can still leave home in time for it.
pub spec fn leaves_time_to_set_out(
  before: State,
  after: State,
  id: EngagementId,
  now: Moment,
) -> Bool {
  was = before.engagements.row(id) else return true
  moved = after.engagements.row(id) else return false
  visit = moved.ceremony.visit
  every person: PerformerId {
    if is_in_party(moved, person) and not has_set_out(before, was, person, now) {
      not is_too_late_to_leave(after.atlas, visit, now) and can_join(after, visit, person, now)
    }
  }
}
