// What it means for the diary to be sound, in the words of NOTES.md. Only proofs use this, and it
// calls none of the code that it judges.
import ./engagements { Ceremony, Engagement, EngagementId, Party }
import ./records { LineageId, PerformerId }
import ./state { State }
import ./travel { Atlas, Visit }

// Every confirmed engagement that isn't over has a sound party.
pub spec fn is_sound(state: State, now: Moment) -> Bool {
  every id: EngagementId { is_sound_at(state, id, now) }
}

pub spec fn is_sound_at(state: State, id: EngagementId, now: Moment) -> Bool {
  if state.engagements.row(id) is some(Engagement { ceremony, status: :confirmed(party), .. })
      and ceremony.visit.ends > now {
    knows_every_lineage(state, ceremony, party) and can_get_there(state, id, ceremony.visit, party)
  } else {
    true
  }
}

pub spec fn knows_every_lineage(state: State, ceremony: Ceremony, party: Party) -> Bool {
  every lineage in ceremony.lineages {
    party.reciters.get(lineage) is some(reciter)
      and state.performers.row(reciter) is some(performer)
      and performer.knows.has(lineage)
  }
}

// Nobody in the party is at another engagement that leaves them too little time.
pub spec fn can_get_there(state: State, id: EngagementId, visit: Visit, party: Party) -> Bool {
  every other_id: EngagementId {
    if other_id != id and state.engagements.row(other_id) is some(other) {
      can_both_go(state.atlas, visit, party, other)
    }
  }
}

pub spec fn can_both_go(atlas: Atlas, visit: Visit, party: Party, other: Engagement) -> Bool {
  :confirmed(other_party) = other.status else return true
  leaves_time(atlas, visit, other.ceremony.visit)
    or leaves_time(atlas, other.ceremony.visit, visit)
    or every person: PerformerId { not (goes(party, person) and goes(other_party, person)) }
}

pub spec fn goes(party: Party, person: PerformerId) -> Bool {
  party.reciters.values().has(person)
    or party.singers.has(person)
    or party.musicians.has(person)
    or party.learner == person
}

// Someone who stays to the end of `first` can be at the start of `second`.
pub spec fn leaves_time(atlas: Atlas, first: Visit, second: Visit) -> Bool {
  (a, b) = (first.place, second.place)
  gap = second.starts - first.ends
  if a == b { return gap >= 0s }
  if atlas.roads.row(if a < b { (a, b) } else { (b, a) }) is some(minutes) {
    return gap >= 1m * minutes
  }

  // A place that isn't recorded counts as being as far away as any can be.
  to_home = atlas.places.row(a)?.minutes_from_home else 4_320
  from_home = atlas.places.row(b)?.minutes_from_home else 4_320
  gap >= 1m * to_home + 1m * from_home
}

pub proof fn new_diary_is_sound(now: Moment) { claim is_sound(State {}, now) }

pub proof fn stays_sound_as_time_passes(state: State, now: Moment, later: Moment) {
  claim if is_sound(state, now) and now <= later { is_sound(state, later) }
}
