import ./engagements { Seats }
import ./travel { Visit }

fn wedding(singers: Seats, musicians: Seats) -> Ceremony {
  Ceremony {
    occasion: :wedding,
    host: "A host",
    patron: none,
    visit: Visit { place: "kita", starts: Moment.epoch(), ends: Moment.epoch() + 1h },
    lineages: ["keita", "traore"],
    singers,
    musicians,
  }
}

fn party_from(ceremony: Ceremony, people: [Performer]) -> Party {
  form(ceremony, List.filled_by(people.size, i => Candidate("p{i}", people[i], ceremony)), _ => 0)
}

test "one reciter goes in place of two, and the one who knows most stays at home" {
  party = party_from(wedding(0, 0), [
    Performer { name: "A", knows: Set.of(["keita", "traore", "sissoko"]) },
    Performer { name: "B", knows: Set.of(["keita"]) },
    Performer { name: "C", knows: Set.of(["keita", "traore"]) },
  ])

  expect party.people().keys() == ["p2"]
}

test "a learner who sings gets the learner's place, unless nobody else can sing" {
  people = [
    Performer { name: "A", sings: true, learning: Set.of(["keita"]) },
    Performer { name: "B", knows: Set.of(["keita", "traore"]) },
    Performer { name: "C", sings: true },
  ]

  expect party_from(wedding(1, 0), people) is Party { learner: some("p0"), singers: ["p2"], .. }
  expect party_from(wedding(1, 0), people[..2]) is Party { learner: none, singers: ["p0"], .. }
}

test "a musician sings in a learner's place, if someone else is free to play" {
  ceremony = wedding(1, 1)
  people = [
    Performer { name: "A", sings: true, learning: Set.of(["keita"]) },
    Performer { name: "B", sings: true, plays: true, knows: Set.of(["keita", "traore"]) },
    Performer { name: "C", plays: true },
  ]

  var party = party_from(ceremony, people[..2])
  expect party is Party { learner: none, singers: ["p0"], musicians: ["p1"], .. }
  fill_learner(
    edit party,
    ceremony,
    List.filled_by(3, i => Candidate("p{i}", people[i], ceremony)),
    _ => 0,
  )
  expect party is Party { learner: some("p0"), singers: ["p1"], musicians: ["p2"], .. }
}

data Talents { sings: Bool, plays: Bool, knows_keita: Bool, knows_traore: Bool, learns: Bool }
type Few = Int where 0 <= it <= 4

test "a party is full exactly when there are enough people" (
  family: List<Talents>,
  singers: Few,
  musicians: Few,
) {
  people = family.map(it => {
    var knows = Set<LineageId>()
    if it.knows_keita { knows.add("keita") }
    if it.knows_traore { knows.add("traore") }
    var learning = Set<LineageId>()
    if it.learns { learning.add("keita") }
    Performer { name: "A", sings: it.sings, plays: it.plays, knows, learning }
  })

  are_enough = family.any(it => it.knows_keita)
    and family.any(it => it.knows_traore)
    and family.count(it => it.sings) >= singers
    and family.count(it => it.plays) >= musicians
    and family.count(it => it.sings or it.plays) >= singers + musicians

  ceremony = wedding(singers, musicians)
  party = party_from(ceremony, people)
  expect party.shortage(ceremony).is_empty() == are_enough
  expect party.singers.size <= singers and party.musicians.size <= musicians
  expect not party.singers.any(person => party.musicians.has(person))
  if party.learner is some(learner) { expect not party.performers().has(learner) }
}
