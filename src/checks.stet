// What a party has to satisfy, whoever formed it.
import ./availability { Absences }
import ./departures { Homecomings }
import ./duties { gives_the_absent_nothing, has_nothing_new }
import ./engagements { Ceremony, Engagement, EngagementId, Party }
import ./records { LineageId, PerformerId }
import ./refusals { refusal }
import ./soundness { can_both_go, can_get_there, is_sound, knows_every_lineage }
import ./state { State }
import ./travel { Visit }

// Fails unless this party may be sent to the engagement, given all the others that are confirmed.
pub fn check_party(state: State, id: EngagementId, ceremony: Ceremony, party: Party) {
  claim if succeeds { knows_every_lineage(state, ceremony, party) }
  claim if succeeds { can_get_there(state, id, ceremony.visit, party) }

  check_seats(state, id, ceremony, party)
  check_reciters(state, id, ceremony, party)
  check_travel(state, id, ceremony.visit, party)
}

fn check_seats(state: State, id: EngagementId, ceremony: Ceremony, party: Party) {
  for person in party.people() {
    if not state.performers.has(person) { fail refusal(:unknown_performer, [id, person]) }
  }

  for lineage, _ in party.reciters {
    if not ceremony.lineages.has(lineage) { fail refusal(:lineage_not_required, [id, lineage]) }
  }

  for person in party.singers {
    if state.performers.read(person, it => it.sings) != true {
      fail refusal(:does_not_sing, [id, person])
    }
  }

  for person in party.musicians {
    if state.performers.read(person, it => it.plays) != true {
      fail refusal(:does_not_play, [id, person])
    }
  }

  var seated = Set<PerformerId>()
  for person in party.singers + party.musicians {
    if not seated.add(person) { fail refusal(:seated_twice, [id, person]) }
  }

  if party.learner is some(learner) and party.performers().has(learner) {
    fail refusal(:seated_twice, [id, learner])
  }
}

fn check_reciters(state: State, id: EngagementId, ceremony: Ceremony, party: Party) {
  claim succeeds == knows_every_lineage(state, ceremony, party)

  for lineage in ceremony.lineages {
    reciter = party.reciters.get(lineage) else fail refusal(:no_reciter, [id, lineage])
    if not is_recognized(state, reciter, lineage) {
      fail refusal(:not_recognized, [id, reciter, lineage])
    }
  }
}

fn is_recognized(state: State, person: PerformerId, lineage: LineageId) -> Bool {
  state.performers.read(person, performer => performer.knows.has(lineage)) == true
}

fn check_travel(state: State, id: EngagementId, visit: Visit, party: Party) {
  claim succeeds == can_get_there(state, id, visit, party)

  people = party.people()
  near = state.confirmed_near(visit)
  for at, (other_id, other) in near {
    invariant every (done_id, done) in near[..at] {
      done_id == id or can_both_go(state.atlas, visit, party, done)
    }

    :confirmed(other_party) = other.status else continue
    if other_id == id or not state.atlas.clash(visit, other.ceremony.visit) { continue }
    for person in other_party.people() {
      if people.has(person) { fail refusal(:double_booked, [id, other_id, person]) }
    }
  }
}

// Fails unless the engagement may get these new times. With `anyway`, it doesn't matter whether its
// party can get there in time from home.
pub fn check_move(
  state: State,
  id: EngagementId,
  was: Engagement,
  moved: Engagement,
  now: Moment,
  anyway: Bool,
) {
  if was.ceremony.visit.starts <= now or moved.ceremony.visit.starts <= now {
    fail refusal(:has_begun)
  }

  :confirmed(party) = moved.status else return
  check_party(state, id, moved.ceremony, party)
  if anyway { return }

  homecomings = Homecomings(state, now)
  have_left = homecomings.who_has_set_out(state, was, now)
  should_have_left = homecomings.who_has_set_out(state, moved, now)
  if not have_left.has_all(should_have_left) { fail refusal(:too_late, [id]) }
}

// Fails if the party would give a place or a duty to someone who is absent for the engagement.
pub fn check_absences(
  state: State,
  absences: Absences,
  id: EngagementId,
  engagement: Engagement,
  party: Party,
) {
  claim if succeeds and absences.are_current(state.absences) {
    gives_the_absent_nothing(state, engagement.ceremony.visit, engagement.status, party)
  }

  was = engagement.party() else Party {}
  for person in absences.absent_for(state, engagement.ceremony.visit) {
    if gives_more(was, party, person) { fail refusal(:absent, [id, person]) }
  }
}

fn gives_more(was: Party, party: Party, person: PerformerId) -> Bool {
  claim result == not has_nothing_new(was, party, person)

  party.reciters.any(
    (lineage, reciter) => reciter == person and was.reciters.get(lineage) != person
  )
    or (party.singers.has(person) and not was.singers.has(person))
    or (party.musicians.has(person) and not was.musicians.has(person))
    or (party.learner == person and was.learner != person)
}

// Fails if a change to the records has left a confirmed party unfit. Ceremonies that are over are
// history, and aren't checked.
pub fn check_upcoming(state: State, now: Moment) {
  claim if succeeds { is_sound(state, now) }

  for (id, engagement) in state.confirmed_after(now) {
    :confirmed(party) = engagement.status else continue
    check_party(state, id, engagement.ceremony, party)
  }
}
