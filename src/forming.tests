import ./engagements { Seats }
import ./travel { Visit }

fn wedding(singers: Seats, musicians: Seats) -> Ceremony {
  Ceremony {
    occasion: :wedding,
    host: "A host",
    patron: none,
    visit: Visit { place: "kita", starts: Moment.epoch(), ends: Moment.epoch() + 1h },
    lineages: ["keita", "traore"],
    singers,
    musicians,
  }
}

fn party_from(ceremony: Ceremony, people: [Performer]) -> Party {
  var party = Party {}
  fill(
    edit party,
    ceremony,
    List.filled_by(people.size, i => Candidate("p{i}", people[i], ceremony)),
  )
  party
}

test "one reciter goes in place of two, and the one who knows most stays at home" {
  party = party_from(wedding(0, 0), [
    Performer { name: "A", knows: Set.of(["keita", "traore", "sissoko"]) },
    Performer { name: "B", knows: Set.of(["keita"]) },
    Performer { name: "C", knows: Set.of(["keita", "traore"]) },
  ])

  expect party.people().keys() == ["p2"]
}

data Talents { sings: Bool, plays: Bool, knows_keita: Bool, knows_traore: Bool }
type Few = Int where 0 <= it <= 4

test "a party is full exactly when there are enough people" (
  family: List<Talents>,
  singers: Few,
  musicians: Few,
) {
  people = family.map(it => {
    var knows = Set<LineageId>()
    if it.knows_keita { knows.add("keita") }
    if it.knows_traore { knows.add("traore") }
    Performer { name: "A", sings: it.sings, plays: it.plays, knows }
  })

  are_enough = family.any(it => it.knows_keita)
    and family.any(it => it.knows_traore)
    and family.count(it => it.sings) >= singers
    and family.count(it => it.plays) >= musicians
    and family.count(it => it.sings or it.plays) >= singers + musicians

  ceremony = wedding(singers, musicians)
  party = party_from(ceremony, people)
  expect party.shortage(ceremony).is_empty() == are_enough
  expect party.singers.size <= singers and party.musicians.size <= musicians
  expect not party.singers.any(person => party.musicians.has(person))
}
