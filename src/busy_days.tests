// Plays out generated days against `Day`, a plain model of all the rules together. Everything
// happens on the hour, so a return often falls just at a departure.
import random
import ./availability { Absence, AbsenceId }
import ./booking
import ./diary
import ./engagements { Ceremony, Decision, EngagementId, Party, Signature }
import ./helpers/states { add_performer, naming, new_family, today }
import ./proposals
import ./records { LineageId, PatronId, PerformerId }
import ./state { State }
import ./travel { Place, PlaceId, Visit }

const hours_from_home: Map<PlaceId, Int> = Map.of_pairs([("home", 0), ("near", 1), ("far", 3)])

fn journey(visit: Visit) -> Duration { 1h * hours_from_home[visit.place] }

fn leaves_at(visit: Visit) -> Moment { visit.starts - journey(visit) }

fn people_at(state: State, id: EngagementId) -> List<PerformerId> {
  party = state.engagement(id).party() else return []
  var people = party.reciters.values() + party.singers + party.musicians
  if party.learner is some(learner) { people.push(learner) }
  people
}

// What they're there for, such as to recite a certain lineage.
fn duties_at(state: State, id: EngagementId, person: PerformerId) -> Set<Text> {
  party = state.engagement(id).party() else return Set()
  var duties = Set<Text>()
  for lineage, reciter in party.reciters {
    if reciter == person { duties.add("recite {lineage}") }
  }

  if party.singers.has(person) { duties.add("sing") }
  if party.musicians.has(person) { duties.add("play") }
  if party.learner == person { duties.add("learn") }
  duties
}

// `home_at`, `came_from` and `absences` are the test's own records, and owe nothing to the State's.
type Day {
  state: State,
  has_road: Bool,  // It takes two hours from "near" to "far".
  now: Moment = today,
  home_at: Map<PerformerId, Moment> = Map(),
  came_from: Map<(EngagementId, PerformerId), Visit> = Map(),
  absences: Map<AbsenceId, Absence> = Map(),
}

fn Day.new(edit rng: random.Rng, has_road: Bool = false) -> Day {
  var state = new_family()
  for id, hours in hours_from_home {
    state.atlas.places.put(id, Place { name: "A place", minutes_from_home: 60 * hours })
  }

  if has_road { diary.record_road(edit state, "near", "far", 120, today) }

  lineages: List<LineageId> = ["keita", "traore"]
  for i in 0..6 {
    add_performer(edit state, "p{i}", lineages.filter(_ => rng.below(3) == 0), rng.below(2) == 0)
    _ = state.performers.update("p{i}", it => { it.learning = Set.of([lineages[i % 2]]) })
  }

  Day { state, has_road }
}

fn Day.time_between(self, a: Visit, b: Visit) -> Duration {
  if a.place == b.place { return 0s }
  if @has_road and a.place != "home" and b.place != "home" { 2h } else { journey(a) + journey(b) }
}

fn Day.can_attend_both(self, a: Visit, b: Visit) -> Bool {
  a.ends + @time_between(a, b) <= b.starts or b.ends + @time_between(a, b) <= a.starts
}

// Their last ceremony that has ended too late for them to be home before the visit.
fn Day.kept_out_by(self, person: PerformerId, visit: Visit) -> Visit? {
  @state.confirmed_after(today)
    .filter(((id, _)) => people_at(@state, id).has(person))
    .map(((_, engagement)) => engagement.ceremony.visit)
    .filter(earlier => earlier.ends < @now and earlier.ends + journey(earlier) > leaves_at(visit))
    .max_by(earlier => earlier.ends)
}

fn Day.is_home_for(self, person: PerformerId, visit: Visit) -> Bool {
  (@home_at.get(person) else today) <= leaves_at(visit) and @kept_out_by(person, visit) is none
}

// They've left home for the visit, or have been away since a call-back or an earlier ceremony.
fn Day.is_out_for(self, person: PerformerId, visit: Visit) -> Bool {
  leaves_at(visit) < @now or not @is_home_for(person, visit)
}

fn Day.is_absent(self, person: PerformerId, visit: Visit) -> Bool {
  @absences.any((_, it) => {
    it.performer == person
      and max(it.starts, leaves_at(visit)) < min(it.ends, visit.ends + journey(visit))
  })
}

fn Day.missing_from(self, id: EngagementId) -> Set<PerformerId> {
  visit = @state.engagement(id).ceremony.visit
  Set.of(people_at(@state, id).filter(person => @is_absent(person, visit)))
}

// Records, changes or removes one of a few absences.
fn Day.change_absence(edit self, edit rng: random.Rng) {
  id: AbsenceId = "a{rng.below(4)}"
  if @absences.has(id) and rng.below(2) == 0 {
    _ = @absences.swap_remove(id)
    return diary.remove_absence(edit @state, id)
  }

  starts = @now + 1h * (rng.below(8) - 2)
  ends = starts + 1h * (1 + rng.below(8))
  absence = Absence { performer: "p{rng.below(6)}", starts, ends, note: none }
  owner = @absences.get(id)?.performer else absence.performer
  if owner != absence.performer {
    expect diary.record_absence(edit @state, id, absence) fails e and e.code == "id_in_use"
  }

  @absences[id] = Absence { ..absence, performer: owner }
  diary.record_absence(edit @state, id, @absences[id])
}

// If it `follows` a visit, it's in the same place a few hours afterward.
fn Day.enter(edit self, id: EngagementId, edit rng: random.Rng, follows: Visit? = none) {
  patrons: List<PatronId?> = [none, none, some("first"), some("second")]
  patron = patrons[rng.below(4)]
  lineage: LineageId = if patron is none { "traore" } else { "keita" }
  starts = (follows?.ends else @now) + 1h * (1 + rng.below(5))
  place = follows?.place else hours_from_home.keys()[rng.below(3)]
  visit = Visit { place, starts, ends: starts + 1h * (1 + rng.below(3)) }
  diary.enter(edit @state, id, Ceremony { ..naming(lineage, patron, rng.below(3)), visit }, @now)
}

// Who has set out goes by the day as it stood before the decision.
fn Day.decide(edit self, decision: Decision) {
  before = copy self
  diary.decide(edit @state, decision, Signature { by: "elder", at: @now })
  for id in decision.engagements() {
    visit = before.state.engagement(id).ceremony.visit
    for person in people_at(before.state, id) {
      if people_at(@state, id).has(person) or not before.is_out_for(person, visit) { continue }
      @turn_back(id, person, visit)
    }
  }

  expect @state.back_home.all().to_map() == @home_at
}

// The ceremony from which they took the road to this one, however often it has been moved since.
fn Day.origin(self, id: EngagementId, person: PerformerId, visit: Visit) -> Visit? {
  [@came_from.get((id, person)), @kept_out_by(person, visit)]
    .filter_map(it => it)
    .max_by(it => it.ends)
}

fn Day.turn_back(edit self, id: EngagementId, person: PerformerId, visit: Visit) {
  arrival = @origin(id, person, visit).map(last => last.ends + @time_between(last, visit))
  turns_back = max(@now, arrival else @now)
  @home_at[person] = max(turns_back + journey(visit), @home_at.get(person) else today)
}

// The code with which a move to this visit is refused, if it is.
fn Day.refusal_of_move(self, id: EngagementId, visit: Visit, anyway: Bool) -> Text? {
  old_visit = @state.engagement(id).ceremony.visit
  if min(old_visit.starts, visit.starts) <= @now { return "has_begun" }
  clashes = @state.confirmed_after(today).any(((other_id, other)) => {
    other_id != id
      and not @can_attend_both(visit, other.ceremony.visit)
      and people_at(@state, id).any(person => people_at(@state, other_id).has(person))
  })

  if clashes { return "double_booked" }
  is_late = people_at(@state, id).any(person => {
    not @is_out_for(person, old_visit) and @is_out_for(person, visit)
  })

  if is_late and not anyway { "too_late" } else { none }
}

// The elder asks to move a ceremony by `shift`, and to have it last `length`.
fn Day.move(edit self, id: EngagementId, shift: Duration, length: Duration, anyway: Bool = false) {
  was = @state.engagement(id)
  old_visit = was.ceremony.visit
  starts = old_visit.starts + shift
  visit = Visit { place: old_visit.place, starts, ends: starts + length }
  if @refusal_of_move(id, visit, anyway) is some(code) {
    expect diary.move(edit @state, id, visit.starts, visit.ends, @now, anyway) fails e
      and e.code == code
    return
  }

  diary.move(edit @state, id, visit.starts, visit.ends, @now, anyway)
  expect @state.engagement(id).status == was.status
  expect @state.engagement(id).ceremony == Ceremony { ..was.ceremony, visit }
  for person in people_at(@state, id) {
    if @origin(id, person, old_visit) is some(last) { @came_from[(id, person)] = last }
    if @is_out_for(person, old_visit) and not @is_out_for(person, visit) {
      @turn_back(id, person, old_visit)
    }
  }
}

// The elder gives up an engagement by hand, or leaves it with its reciters alone.
fn Day.call_back(edit self, edit rng: random.Rng) {
  confirmed = @state.confirmed_after(@now)
  if confirmed.is_empty() { return }
  (id, engagement) = confirmed[rng.below(confirmed.size)]
  if rng.below(2) == 0 { return @decide(Decision { parties: Map(), give_up: [id] }) }

  party = engagement.party() else panic("it's confirmed")
  @decide(Decision {
    parties: Map.of_pairs([(id, Party { reciters: party.reciters })]),
    give_up: [],
  })
}

// Returns every proposal for every waiting invitation and for cover, having tried each on a copy.
fn Day.checked_proposals(self) -> List<Decision> {
  var all = List<Decision>()
  for (asking, waiting) in @state.waiting_after(@now) {
    if leaves_at(waiting.ceremony.visit) < @now { continue }
    for way in proposals.find_ways(@state, asking, @now).ways {
      var after = copy self
      after.decide(way)
      expect after.state.engagement(asking).status is :confirmed(_)
      for id in way.engagements() { @expect_in_time(after.state, id) }
      all.push(way)
    }
  }

  for (asking, _) in @state.confirmed_after(@now) {
    if not @missing_from(asking).is_empty() { all.append(@checked_cover(asking)) }
  }

  all
}

fn Day.checked_cover(self, asking: EngagementId) -> List<Decision> {
  visit = @state.engagement(asking).ceremony.visit
  if people_at(@state, asking).any(person => @is_out_for(person, visit)) {
    expect proposals.find_ways(@state, asking, @now) fails e and e.code == "too_late"
    return []
  }

  ways = proposals.find_ways(@state, asking, @now).ways
  has_stand_ins = @has_stand_ins(asking)
  expect not has_stand_ins or ways[0].engagements() == [asking]
  for i, way in ways {
    var after = copy self
    after.decide(way)
    expect after.state.engagement(asking).status is :confirmed(_)
    expect after.missing_from(asking).is_empty()
    for id in way.engagements() { @expect_in_time(after.state, id) }
    if i > 0 or not has_stand_ins { continue }
    for person in people_at(@state, asking) {
      expect @is_absent(person, visit)
        or duties_at(after.state, asking, person) == duties_at(@state, asking, person)
    }
  }

  ways
}

// Free people could take over every duty of those who are missing.
fn Day.has_stand_ins(self, id: EngagementId) -> Bool {
  ceremony = @state.engagement(id).ceremony
  free = @free_for(ceremony.visit)
  lineage = ceremony.lineages[0]
  duties = @missing_from(id).keys().flat_map(person => duties_at(@state, id, person).keys())
  (not duties.has("recite {lineage}") or free.any((_, it) => it.knows.has(lineage)))
    and free.count((_, it) => it.sings) >= duties.count(duty => duty == "sing")
}

// The party hadn't set out, and whoever has joined it in `after` can leave with it. Nobody who is
// absent has more to do there than they had.
fn Day.expect_in_time(self, after: State, id: EngagementId) {
  visit = @state.engagement(id).ceremony.visit
  expect @now <= leaves_at(visit)
  expect not people_at(@state, id).any(person => @is_out_for(person, visit))
  for person in people_at(after, id) {
    expect people_at(@state, id).has(person) or @is_home_for(person, visit)
    expect not @is_absent(person, visit)
      or duties_at(@state, id, person).has_all(duties_at(after, id, person))
  }
}

fn Day.free_for(self, visit: Visit) -> records.Roster {
  busy = @state.confirmed_after(today).flat_map(((id, other)) => {
    if @can_attend_both(visit, other.ceremony.visit) { [] } else { people_at(@state, id) }
  })

  var free = @state.roster()
  free.retain((id, _) => not busy.has(id) and @is_home_for(id, visit) and not @is_absent(id, visit))
  free
}

fn Day.has_people_for(self, ceremony: Ceremony) -> Bool {
  free = @free_for(ceremony.visit)
  free.any((_, it) => it.knows.has(ceremony.lineages[0]))
    and free.count((_, it) => it.sings) >= ceremony.singers
}

// A patron's clashing engagement comes before it, and is waiting or missing more than a learner.
fn Day.is_held_up(self, id: EngagementId) -> Bool {
  ceremony = @state.engagement(id).ceremony
  (@state.waiting_after(@now) + @state.confirmed_after(@now)).any(((first, other)) => {
    patron = other.ceremony.patron else return false
    is_short = other.status is :waiting
      or @missing_from(first).any(person => not duties_at(@state, first, person).has("learn"))

    // The patrons' names, "first" and "second", sort in order of rank and before a stranger.
    is_short
      and (patron[..], first[..]) < (ceremony.patron else "stranger", id[..])
      and not @can_attend_both(other.ceremony.visit, ceremony.visit)
      and @state.roster().any((_, it) => it.knows.has(other.ceremony.lineages[0]))
  })
}

// Books what can be. Whatever is left waiting is too late, short of people, or behind a patron.
fn Day.book(edit self) {
  before = copy self
  booking.book_waiting(edit @state, @now)
  for (id, was) in before.state.waiting_after(@now) {
    if @state.engagement(id).status is :confirmed(_) {
      before.expect_in_time(@state, id)
      expect not @is_held_up(id)
    } else if @now <= leaves_at(was.ceremony.visit) and @has_people_for(was.ceremony) {
      expect booking.Planner(@state, @now).prospect(@state, id) is :behind(_)
      expect @is_held_up(id)
    }
  }
}

test "whoever has been away is booked and proposed again just when they can be home" (
  seed: u64,
  has_road: Bool,
) {
  var rng = random.new(seed), day = Day(edit rng, has_road)
  for step in 0..40 {
    offered = day.checked_proposals()
    match rng.below(8) {
      0..=2 => day.enter("e{step.zero_pad(2)}", edit rng)
      3..=4 => day.now += 1h
      5..=6 => day.call_back(edit rng)
      else => if not offered.is_empty() { day.decide(offered[rng.below(offered.size)]) }
    }

    day.book()
  }
}

test "as people fall ill and recover, nobody absent is given anything, and cover leaves nobody missing" (
  seed: u64,
  has_road: Bool,
) {
  var rng = random.new(seed), day = Day(edit rng, has_road)
  for step in 0..60 {
    offered = day.checked_proposals()
    match rng.below(12) {
      0..=3 => day.enter("e{step.zero_pad(2)}", edit rng)
      4..=5 => day.now += 1h
      6 => day.call_back(edit rng)
      7..=9 => day.change_absence(edit rng)
      else => if rng.choice(offered) is some(way) { day.decide(way) }
    }

    day.book()
  }
}

test "as ceremonies are moved, parties stay as they are, and the rest is booked just when it can be" (
  seed: u64,
  has_road: Bool,
) {
  var rng = random.new(seed), day = Day(edit rng, has_road)
  for step in 0..60 {
    offered = day.checked_proposals()
    open = day.state.waiting_after(day.now) + day.state.confirmed_after(day.now)
    match rng.below(12) {
      0..=2 => day.enter("e{step.zero_pad(2)}", edit rng)
      3..=4 => day.now += 1h
      5 => day.call_back(edit rng)
      6 => day.change_absence(edit rng)
      7 => if rng.choice(offered) is some(way) { day.decide(way) }
      else => if rng.choice(open) is some((id, _)) {
        day.move(id, 1h * (rng.below(10) - 3), 1h * (1 + rng.below(3)), rng.below(2) == 0)
      }
    }

    day.book()
  }
}

// Someone is this many hours from home, on the road to this place. That owes nothing to the
// service's idea of when a party sets out.
data Spot { place: PlaceId = "home", hours: Int = 0 }

fn Spot.time_to(self, place: PlaceId) -> Duration {
  1h * (hours_from_home[place] + if place == @place { -@hours } else { @hours })
}

// People go home if there's time to, and otherwise to their next ceremony.
fn Spot.an_hour_later(self, now: Moment, next: Visit?) -> Spot {
  homeward = Spot { place: @place, hours: max(@hours - 1, 0) }
  visit = next else return homeward
  can_go_home = now + 1h * max(@hours, 1) <= leaves_at(visit)
  if can_go_home or (@hours > 0 and @place != visit.place) { return homeward }
  Spot { place: visit.place, hours: min(@hours + 1, hours_from_home[visit.place]) }
}

fn Day.next_visit(self, person: PerformerId) -> Visit? {
  @state.confirmed_after(@now)
    .filter(((id, _)) => people_at(@state, id).has(person))
    .map(((_, engagement)) => engagement.ceremony.visit)
    .min_by(visit => visit.starts)
}

fn Day.book_and_expect_within_reach(edit self, spots: Map<PerformerId, Spot>) {
  booking.book_waiting(edit @state, @now)
  for person, spot in spots {
    visit = @next_visit(person) else continue
    expect @now + spot.time_to(visit.place) <= max(visit.starts, @now)
  }
}

// The host of a confirmed ceremony wants it held at home instead, a few hours from now.
fn Day.move_home(edit self, id: EngagementId, hours: Int) {
  @decide(Decision { parties: Map(), give_up: [id] })
  visit = Visit { place: "home", starts: @now + 1h * hours, ends: @now + 1h * (hours + 1) }
  diary.enter(edit @state, "{id}-again", Ceremony { ..@state.engagement(id).ceremony, visit }, @now)
}

test "nobody is expected at a ceremony that they can't reach from where they are" (seed: u64) {
  var rng = random.new(seed), day = Day(edit rng)
  var spots = Map.of(day.state.roster().keys(), id => (id, Spot {}))
  for hour in 0..200 {
    id = "e{hour.zero_pad(3)}"
    match rng.below(8) {
      0..=2 => day.enter(id, edit rng)
      3..=5 => day.enter(id, edit rng, follows: day.next_visit("p{rng.below(6)}"))
      6 => day.call_back(edit rng)
      else => if rng.choice(day.checked_proposals()) is some(way) { day.decide(way) }
    }

    day.book_and_expect_within_reach(spots)

    // It matters just when plans change, so try a change to each ceremony at every hour.
    for at, (confirmed, _) in day.state.confirmed_after(day.now) {
      var changed = copy day
      changed.move_home(confirmed, 1 + rng.below(3))
      changed.book_and_expect_within_reach(spots)

      var postponed = copy day
      postponed.move(confirmed, 1h * (1 + rng.below(12)), length: 1h)
      postponed.enter("{id}-{at}", edit rng)
      postponed.book_and_expect_within_reach(spots)
      if rng.below(16) == 0 { day = postponed }
    }

    for person in spots.keys() {
      spots[person] = spots[person].an_hour_later(day.now, day.next_visit(person))
    }

    day.now += 1h
  }
}
