// Who gets the learner's place, from the service and in a proposal, and what they have attended.
import random
import server/scenarios { TestClient, day, move_clock }
import ./availability { Absence }
import ./booking
import ./diary
import ./engagements { Decision, Engagement, EngagementId, Party }
import ./helpers/family { record_family, record_performer }
import ./helpers/replies { is_short }
import ./helpers/requests { absence, enter, invitation, proposals_for, record_absent, reread }
import ./helpers/scenes { set_clock, with_server }
import ./helpers/states { by_elder, naming, new_family, today }
import ./proposals
import ./records { LineageId, PatronId, Performer, PerformerId }
import ./state { State }

with scenarios

test "learners take turns, and attending never qualifies one to lead" {
  with_server(() => {
    elder = record_family()
    record_performer(elder, "tata", `{"name":"Tata","learning":["keita"]}`)
    for date in 2..=13 {
      learner = enter(elder, invitation("kita", date: date)).text_at("party.learner")
      expect learner == if date % 2 == 0 { "sira" } else { "tata" }
    }

    expect elder.get("/performers/sira/attendance").body == "\{}"
    move_clock(day * 14)
    expect elder.get("/performers/sira/attendance").int_at("keita") == 6

    record_performer(elder, "mamadou", `{"name":"Mamadou"}`)
    entered = enter(elder, invitation("kita", date: 20))
    expect entered.json_at("obstacle.short.lineages") == `["keita"]`

    record_performer(elder, "sira", `{"name":"Sira","knows":["keita"]}`)
    expect reread(elder, entered.text_at("id")).text_at("lead") == "sira"
  })
}

test "a learner's attendance leaves out a ceremony for which they were absent" {
  with_server(() => {
    elder = record_family(["mamadou", "sira"])
    for body in [
      invitation(lineages: ["traore"]),
      invitation("bamako", "15:00", "16:00", lineages: ["traore"]),
    ] {
      expect enter(elder, body).text_at("party.learner") == "sira"
    }

    set_clock("17:00")
    expect elder.get("/performers/sira/attendance").int_at("traore") == 2
    expect elder.put("/absences/a", absence("sira", ends: "15:00").finish()).status() == 200
    expect elder.get("/performers/sira/attendance").int_at("traore") == 1
  })
}

const sira = `{"name":"Sira","sings":true,"learning":["keita"]}`

// She knows a lineage that no host requires, so Sira would be asked to sing before her.
fn record_ami(elder: TestClient) {
  expect elder.put("/lineages/diabate", `{"family":"Diabaté"}`).status() == 200
  record_performer(elder, "ami", `{"name":"Ami","sings":true,"knows":["diabate"]}`)
}

fn first_party(elder: TestClient, asking: Str, id: Str) -> Text {
  proposals_for(elder, asking).json_at("proposals.0.decision.parties.{id}")
}

test "a proposal makes a learner the singer only if nobody else is free to sing" {
  has_ami = each(true, false)
  with_server(() => {
    elder = record_family(["mamadou"])
    booked = enter(elder, invitation(lineages: ["traore"])).text_at("id")
    record_performer(elder, "kandia", `{"name":"Kandia","knows":["traore"]}`)
    record_performer(elder, "sira", sira)
    if has_ami { record_ami(elder) }

    id = enter(elder, invitation(patron: "keita", singers: 1)).text_at("id")
    expect first_party(elder, id, booked)
      == `{"reciters":{"traore":"kandia"},"singers":[],"musicians":[]}`
    expect first_party(elder, id, id)
      == if has_ami {
        `{"reciters":{"keita":"mamadou"},"singers":["ami"],"musicians":[],"learner":"sira"}`
      } else {
        `{"reciters":{"keita":"mamadou"},"singers":["sira"],"musicians":[]}`
      }
  })
}

test "between equals, the service picks the first learner, and a proposal the one with no duty" {
  is_mamadou_booked = each(false, true)
  with_server(() => {
    elder = record_family(["mamadou"])
    if is_mamadou_booked { _ = enter(elder, invitation(lineages: ["traore"])) }
    record_performer(elder, "kandia", `{"name":"Kandia","knows":["traore"]}`)
    record_performer(elder, "sira", sira)
    record_performer(elder, "tata", `{"name":"Tata","learning":["keita"]}`)
    record_ami(elder)

    entered = enter(elder, invitation(patron: "keita", singers: 1))
    id = entered.text_at("id")
    if is_mamadou_booked {
      expect is_short(entered)
      expect first_party(elder, id, id)
        == `{"reciters":{"keita":"mamadou"},"singers":["sira"],"musicians":[],"learner":"tata"}`
    } else {
      expect entered.json_at("party")
        == `{"reciters":{"keita":"mamadou"},"singers":["ami"],"musicians":[],"learner":"sira"}`
    }
  })
}

test "cover gives the learner's place to whoever has had the fewest turns, though she could sing" {
  with_server(() => {
    elder = record_family(["mamadou"])
    record_performer(elder, "oumou", `{"name":"Oumou","sings":true}`)
    id = enter(elder, invitation(singers: 1)).text_at("id")
    record_performer(elder, "fanta", `{"name":"Fanta","learning":["keita"]}`)
    for date in 3..6 {
      body = invitation(date: date)
      expect enter(elder, body).text_at("party.learner") == "fanta"
    }

    record_performer(elder, "sira", sira)
    record_ami(elder)
    _ = record_absent(elder, "oumou")
    expect first_party(elder, id, id)
      == `{"reciters":{"keita":"mamadou"},"singers":["ami"],"musicians":[],"learner":"sira"}`
  })
}

test "stand-ins leave everyone else's duties as they are, though the singer is a learner" {
  with_server(() => {
    elder = record_family(["balla"])
    record_performer(elder, "sira", sira)
    id = enter(elder, invitation(patron: "keita", singers: 1)).text_at("id")
    record_performer(elder, "mamadou")
    record_ami(elder)
    _ = record_absent(elder, "balla")
    expect first_party(elder, id, id)
      == `{"reciters":{"keita":"mamadou"},"singers":["sira"],"musicians":[]}`
  })
}

test "a learner who could lead gets the learner's place first, and is still offered as a lead" {
  is_cover = each(false, true)
  with_server(() => {
    elder = record_family(["mamadou"])
    body = invitation(patron: "keita", lineages: ["traore"], singers: if is_cover { 0 } else { 1 })
    id = enter(elder, body).text_at("id")
    record_performer(elder, "awa", `{"name":"Awa","knows":["keita"],"learning":["traore"]}`)
    record_performer(elder, "balla", `{"name":"Balla","knows":["keita"]}`)
    record_performer(elder, "kandia", `{"name":"Kandia","knows":["traore"]}`)
    _ = record_absent(elder, "mamadou")

    offered = proposals_for(elder, id)
    leads = [0, 1].map(i => offered.text_at("proposals.{i}.decision.parties.{id}.reciters.keita"))
    expect offered.int_at("proposals.size") == 2 and leads == ["balla", "awa"]
    expect offered.text_at("proposals.0.decision.parties.{id}.learner") == "awa"
  })
}

fn some_lineages(edit rng: random.Rng, one_in: Int) -> Set<LineageId> {
  lineages: List<LineageId> = ["keita", "traore"]
  Set.of(lineages.filter(_ => rng.below(one_in) == 0))
}

fn add_someone(edit state: State, edit rng: random.Rng) {
  state.performers.put("p{state.roster().size}", Performer {
    name: "A performer",
    sings: rng.below(2) == 0,
    plays: rng.below(2) == 0,
    knows: some_lineages(edit rng, one_in: 3),
    learning: some_lineages(edit rng, one_in: 3),
  })
}

fn enter_some_ceremony(edit state: State, id: Str, hour: Int, edit rng: random.Rng) {
  patrons: List<PatronId?> = [none, none, some("first"), some("second")]
  patron = patrons[rng.below(4)]
  first: LineageId = if patron is none and rng.below(2) == 0 { "traore" } else { "keita" }
  var ceremony = naming(first, patron, rng.below(3), hour)
  ceremony.musicians = rng.below(2)
  if first == "keita" and rng.below(2) == 0 { ceremony.lineages = ["keita", "traore"] }
  diary.enter(edit state, id, ceremony, today)
}

// Learners have had different numbers of turns on later days. More people are recorded after
// today's parties are formed, and then some are absent today, with their own ids for the absences.
fn growing_family(edit rng: random.Rng) -> State {
  var state = new_family()
  for _ in 0..6 { add_someone(edit state, edit rng) }
  for i in 0..4 {
    enter_some_ceremony(edit state, "later-{i}", 48 + 24 * i, edit rng)
  }

  for i in 0..4 {
    enter_some_ceremony(edit state, "today-{i}", 9 + rng.below(4), edit rng)
  }

  booking.book_waiting(edit state, today)

  for _ in 0..rng.below(5) { add_someone(edit state, edit rng) }
  for _ in 0..rng.below(3) {
    id: PerformerId = "p{rng.below(6)}"
    absence = Absence { performer: id, starts: today, ends: today + 24h, note: none }
    diary.record_absence(edit state, id, absence)
  }

  state
}

// These people could do all that the party does, apart from the duties of those who are `kept`.
fn could_serve(people: [Performer], party: Party, kept: Set<PerformerId>) -> Bool {
  singers = party.singers.count(id => not kept.has(id))
  musicians = party.musicians.count(id => not kept.has(id))
  party.reciters.all((lineage, id) => kept.has(id) or people.any(it => it.knows.has(lineage)))
    and people.count(it => it.sings) >= singers
    and people.count(it => it.plays) >= musicians
    and people.count(it => it.sings or it.plays) >= singers + musicians
}

// The learners who are in no clashing party, and without whom the others who are in none could
// serve. Those who are `kept` or absent have just the duties that they have.
fn learners_to_spare(
  after: State,
  id: EngagementId,
  take kept: Set<PerformerId>,
) -> List<PerformerId> {
  Engagement { ceremony, status: :confirmed(party), .. } =
    after.engagement(id) else panic("it's confirmed")
  kept.extend(after.absences.all().keys())
  var free = after.roster()
  for (other_id, other) in after.confirmed_after(today) {
    if other_id == id or not after.atlas.clash(ceremony.visit, other.ceremony.visit) { continue }
    free.retain((person, _) => other.party()?.people().has(person) != true)
  }

  free.retain((person, _) => not kept.has(person))
  free.keys().filter(person => {
    others = free.keys().filter(other => other != person).map(other => free[other])
    ceremony.lineages.any(it => free[person].learning.has(it) and not free[person].knows.has(it))
      and could_serve(others, party, kept)
  })
}

// Those who keep their duties, if the way only has free people take over from the missing.
fn kept_by_cover(state: State, asking: EngagementId, way: Decision) -> Set<PerformerId> {
  was = state.engagement(asking).party() else return Set()
  party = way.parties[asking]
  present = was.without(Set.of(state.absences.all().keys()))
  has_stand_ins = way.engagements() == [asking]
    and party.without(party.people().difference(was.people())) == present
    and (party.singers.size, party.musicians.size) == (was.singers.size, was.musicians.size)
  if has_stand_ins { present.people() } else { Set() }
}

fn expect_fewest_turns(state: State, asking: EngagementId, way: Decision, is_first: Bool) {
  var after = copy state
  diary.decide(edit after, way, by_elder)
  for id, party in way.parties {
    was = state.engagement(id)
    if party.learner is not none and party.learner == was.party()?.learner { continue }

    // A later way may be there to offer its lead.
    var spare = learners_to_spare(after, id, kept_by_cover(state, asking, way))
    if id == asking and not is_first { spare.retain(person => party.lead(was.ceremony) != person) }
    expect party.learner is not some(learner) or spare.has(learner)
    expect party.learner.map(it => state.turns_as_learner(it))
      == spare.map(it => state.turns_as_learner(it)).min()
  }
}

// With nobody learning, the first way would change the same parties, and leave none fuller.
fn expect_nothing_lost(state: State, asking: EngagementId, way: Decision) {
  var plain = copy state
  for id in state.roster().keys() {
    _ = plain.performers.update(id, it => { it.learning = Set() })
  }

  without = proposals.find_ways(plain, asking, today).ways[0]
  expect way.engagements() == without.engagements()
  for id, party in without.parties {
    expect way.parties[id].people().has_all(party.people())
    expect way.parties[id].singers.size == party.singers.size
    expect way.parties[id].musicians.size == party.musicians.size
  }
}

test "in every proposal, the learner has had the fewest turns of those whom the party can spare" (
  seed: u64,
) {
  var rng = random.new(seed)
  for _ in 0..10 {
    state = growing_family(edit rng)
    for i in 0..4 {
      asking = "today-{i}"
      party = state.engagement(asking).party()
      if party?.people().any(person => state.absences.has(person)) == false { continue }
      for at, way in proposals.find_ways(state, asking, today).ways {
        expect_fewest_turns(state, asking, way, is_first: at == 0)
        if at == 0 { expect_nothing_lost(state, asking, way) }
      }
    }
  }
}
