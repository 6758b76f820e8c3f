import random
import ./availability { Absence }
import ./diary
import ./engagements { Engagement }
import ./helpers/states { add_performer, by_elder, invite, naming, new_family, reciting, today }
import ./records { LineageId, PatronId }

// Mamadou alone knows the Keïta lineage, and is booked for a stranger's Traoré ceremony.
fn with_mamadou_booked() -> State {
  var state = new_family()
  add_performer(edit state, "mamadou", ["keita", "traore"])
  add_performer(edit state, "ami", sings: true)
  invite(edit state, "stranger", naming("traore", singers: 1))
  state
}

test "another reciter frees the only one who knows the patron's lineage" {
  var state = with_mamadou_booked()
  add_performer(edit state, "kandia", ["traore"])
  invite(edit state, "patron", naming("keita", "first"))

  [way] = find_ways(state, "patron", today).ways else panic("there's one way")
  expect way.give_up.is_empty() and way.parties.size == 2
  expect way.parties["patron"] == reciting("keita", "mamadou")
  expect way.parties["stranger"] == reciting("traore", "kandia", ["ami"])
}

test "with one singer for two ceremonies, the elder chooses who goes without" {
  var state = with_mamadou_booked()
  add_performer(edit state, "kandia", ["keita"])
  invite(edit state, "patron", naming("keita", "first", singers: 1))

  ways = find_ways(state, "patron", today).ways
  expect ways[0].parties["patron"] == reciting("keita", "kandia", ["ami"])
  expect ways[0].parties["stranger"] == reciting("traore", "mamadou")
  expect ways[1].parties == Map.of_pairs([("patron", reciting("keita", "kandia"))])
}

// Three reciters, and the singers Ami and Tata.
fn with_two_singers() -> State {
  var state = new_family()
  for id in ["a", "b", "c"] { add_performer(edit state, id, ["keita"]) }
  for id in ["ami", "tata"] { add_performer(edit state, id, sings: true) }
  state
}

test "a stranger loses their singer before a patron does, whoever was booked first" {
  var state = with_two_singers()
  hosts: List<(Text, PatronId?)> = [("patron", some("second")), ("stranger", none)]
  for (id, patron) in each(hosts, hosts.reversed()) {
    invite(edit state, id, naming("keita", patron, singers: 1))
  }

  invite(edit state, "asking", naming("keita", "first", singers: 1))
  way = find_ways(state, "asking", today).ways[0]
  expect way.parties.keys() == ["asking", "stranger"]
  expect way.parties["asking"].singers.size == 1 and way.parties["stranger"].singers.is_empty()
}

test "a patron who can't have a full party is still offered a stranger's singers" {
  var state = with_two_singers()
  invite(edit state, "stranger", naming("keita", singers: 2))
  invite(edit state, "asking", naming("keita", "first", singers: 3))
  expect find_ways(state, "asking", today).ways.map(way => way.parties["asking"].singers.size)
    == [2, 2, 2, 0, 0, 0]
}

test "the elder gets a choice of leads" {
  var state = with_mamadou_booked()
  add_performer(edit state, "balla", ["keita", "traore"])
  invite(edit state, "other", naming("traore"))
  add_performer(edit state, "kandia", ["traore"])
  invite(edit state, "patron", naming("keita", "first"))

  leads = find_ways(state, "patron", today).ways.map(way => way.parties["patron"].reciters["keita"])
  expect leads == ["balla", "mamadou"]
}

test "a party that has set out is left alone" {
  var state = with_mamadou_booked()
  add_performer(edit state, "kandia", ["traore"])
  invite(edit state, "patron", naming("keita", "first", hour: 11))

  expect find_ways(state, "patron", today + 10h).ways.size == 1
  expect find_ways(state, "patron", today + 10h + 1m) == Proposals {}
}

test "only an engagement that comes later is offered up" {
  (booked, asking, is_offered): (PatronId?, PatronId?, Bool) = each(
    (none, some("second"), true),
    (some("second"), some("first"), true),
    (some("first"), some("first"), false),
    (some("first"), some("second"), false),
    (none, none, false),
  )

  var state = new_family()
  add_performer(edit state, "mamadou", ["keita"])
  invite(edit state, "booked", naming("keita", booked))
  invite(edit state, "asking", naming("keita", asking))
  offered = find_ways(state, "asking", today).ways.flat_map(way => way.give_up)
  expect offered == if is_offered { ["booked"] } else { [] }
}

test "it gives up no more than it has to, and the last obligation first" {
  var state = new_family()
  for id in ["a", "b", "c"] { add_performer(edit state, id, ["keita"]) }
  invite(edit state, "1-stranger", naming("keita"))
  invite(edit state, "2-patron", naming("keita", "second"))
  invite(edit state, "3-stranger", naming("keita"))
  invite(edit state, "4-asking", naming("keita", "first"))

  offered = find_ways(state, "4-asking", today).ways.map(way => way.give_up)
  expect offered == [["3-stranger"], ["1-stranger"], ["2-patron"]]
}

test "however early the effort runs out, it gives up no more than it has to" {
  var state = new_family()
  for id in ["a", "b", "c"] { add_performer(edit state, id, ["keita"]) }
  for i in 0..3 { invite(edit state, "stranger-{i}", naming("keita")) }
  invite(edit state, "asking", naming("keita", "first"))

  var counts = Set<Int>()
  for effort in 0..1_000 {
    var proposer = Proposer { board: Board(state, "asking", today), effort }
    proposer.give_up(state, :nobody)
    expect proposer.found.ways.all(way => way.give_up.size == 1)
    expect proposer.found.ways.size == 3 or proposer.found.was_cut_short
    counts.add(proposer.found.ways.size)
  }

  expect counts == Set.of([0, 1, 2, 3])
}

// Six people, and eight invitations in one crowded morning.
fn crowded_diary(seed: u64) -> State {
  var rng = random.new(seed), state = new_family()
  lineages: List<LineageId> = ["keita", "traore"]
  patrons: List<PatronId?> = [none, some("first"), some("second")]
  for i in 0..6 {
    add_performer(edit state, "p{i}", lineages.filter(_ => rng.below(3) == 0), rng.below(2) == 0)
    learning = Set.of(lineages.filter(_ => rng.below(3) == 0))
    _ = state.performers.update("p{i}", it => {
      it.plays = rng.below(2) == 0
      it.learning = learning
    })
  }

  for i in 0..8 {
    invite(
      edit state,
      "e{i}",
      naming(lineages[rng.below(2)], patrons[rng.below(3)], rng.below(3), 8 + rng.below(5)),
    )
  }

  state
}

// As `crowded_diary`, and then this many of the six are absent all day.
fn crowded_diary_without(seed: u64, absent: Int) -> State {
  var state = crowded_diary(seed)
  for i in 0..absent {
    absence = Absence { performer: "p{i}", starts: today, ends: today + 24h, note: none }
    diary.record_absence(edit state, "p{i}", absence)
  }

  state
}

fn waiting_or_uncovered(state: State) -> List<(EngagementId, Engagement)> {
  state.waiting_after(today) + state.confirmed_after(today).filter(((_, engagement)) => {
    engagement.party()?.people().any(person => state.absences.has(person)) == true
  })
}

test "the elder can approve every proposal, and it gives up only what comes later" (seed: u64) {
  state = crowded_diary_without(seed, each(0..3))
  for (id, asking) in waiting_or_uncovered(state) {
    for way in find_ways(state, id, today).ways {
      var after = copy state
      diary.decide(edit after, way, by_elder)
      expect after.engagement(id).status is :confirmed(_)
      for (other, was) in state.confirmed_after(today) {
        if after.engagement(other).status is :confirmed(_) { continue }
        expect way.give_up.has(other)
        expect (was.ceremony.patron, asking.ceremony.patron) is (none, some(_))
          | (some("second"), some("first"))
      }
    }
  }
}

test "a search that runs out of effort says so, and smaller parties are still proposed" {
  var state = new_family()
  for i in 0..7 { add_performer(edit state, "reciter-{i}", ["keita"]) }
  for i in 0..24 { add_performer(edit state, "singer-{i}", sings: true) }
  for i in 0..6 {
    invite(edit state, "stranger-{i}", naming("keita", singers: 4))
  }

  invite(edit state, "patron", naming("keita", "first", singers: 4))

  found = find_ways(state, "patron", today)
  expect found.was_cut_short
  expect found.ways[0].give_up.is_empty() and found.ways[0].parties["patron"].singers.size == 4
}

// Returns true if a party that has lost a singer, or is new and lacks one, could have one who would
// only be missed from the music of hosts who come after it.
fn is_owed_a_singer(before: State, after: State, id: EngagementId) -> Bool {
  Engagement { ceremony, status: :confirmed(party), .. } = after.engagement(id) else return false
  had = before.engagement(id).party()?.singers.size else ceremony.singers
  if party.singers.size >= min(had, ceremony.singers) { return false }

  after.roster().any((person, performer) => {
    is_seated = party.singers.has(person) or party.musicians.has(person)
    if after.absences.has(person) { return false }
    performer.sings and not is_seated and after.confirmed_after(today).all(((other_id, other)) => {
      there = other.party() else panic("it's confirmed")
      other_id == id
        or not after.atlas.clash(ceremony.visit, other.ceremony.visit)
        or not there.performers().has(person)
        or (after.precedence(other.ceremony) > after.precedence(ceremony)
          and not there.reciters.values().has(person))
    })
  })
}

test "no host goes without a singer whom a host of lower rank could spare" (seed: u64) {
  state = crowded_diary_without(seed, each(0..3))
  for (asking, _) in waiting_or_uncovered(state) {
    for i, way in find_ways(state, asking, today).ways {
      var after = copy state
      diary.decide(edit after, way, by_elder)

      // The ways after the first may let the host who is asking go without instead.
      for id in way.parties.keys() {
        if i == 0 or id != asking { expect not is_owed_a_singer(state, after, id) }
      }
    }
  }
}
