// Forms one party from the people who are free.
import ./engagements { Ceremony, Party }
import ./records { LineageId, Performer, PerformerId, Roster }
import ./soundness { goes }

// What a performer can do at one ceremony. `breadth` is how many lineages they know in all.
pub data Candidate {
  id: PerformerId,
  sings: Bool,
  plays: Bool,
  recites: List<LineageId>,
  breadth: Int,
  is_learner: Bool,
}

pub fn Candidate.new(id: PerformerId, performer: Performer, ceremony: Ceremony) -> Candidate {
  Candidate {
    id,
    sings: performer.sings,
    plays: performer.plays,
    recites: ceremony.lineages.filter(lineage => performer.knows.has(lineage)),
    breadth: performer.knows.size,
    is_learner: ceremony.lineages.any(lineage => {
      performer.learning.has(lineage) and not performer.knows.has(lineage)
    }),
  }
}

pub fn candidates(roster: Roster, ceremony: Ceremony, busy: Set<PerformerId>) -> List<Candidate> {
  claim every candidate in result { not busy.has(candidate.id) }

  roster.filter_map((id, performer) => {
    if busy.has(id) { none } else { some(Candidate(id, performer, ceremony)) }
  })
}

pub spec fn adds_only(free: [Candidate], before: Party, after: Party) -> Bool {
  every person: PerformerId {
    if goes(after, person) { goes(before, person) or free.any(it => it.id == person) }
  }
}

// Returns the fullest party that these people can make. The learner's place goes to whoever has had
// the fewest turns, unless the party can't do without them.
//
// Nobody has a duty yet, so it picks the learner first and forms the rest around them. Between
// equals, that's the first in `free`. `fill_learner` would pick the one who was left without a
// duty.
pub fn form(ceremony: Ceremony, free: [Candidate], turns: fn(PerformerId) -> Int) -> Party {
  claim adds_only(free, Party {}, result)

  var party = Party {}
  fill(edit party, ceremony, free)
  if not party.shortage(ceremony).is_empty() { return party }

  for learner in learners(free, turns) {
    var with_learner = Party { learner: learner.id }
    fill(edit with_learner, ceremony, free.filter(it => it.id != learner.id))
    if with_learner.shortage(ceremony).is_empty() { return with_learner }
  }

  party
}

// Gives an empty learner's place to whoever has had the fewest turns, of those whom the party can
// spare. `free` may include people who are in the party, and only their duties may change.
//
// This is for proposals, where the party can't be formed afresh as in `form`. The search or the
// elder has chosen its people, so it changes as few of their duties as it can.
pub fn fill_learner(
  edit party: Party,
  ceremony: Ceremony,
  free: [Candidate],
  turns: fn(PerformerId) -> Int,
) {
  claim adds_only(free, old party, party)

  if party.learner is not none { return }

  // Between equals, it goes to one who needn't be replaced.
  going = party.performers()
  for learner in learners(free.sorted_by(it => going.has(it.id)), turns) {
    rest = sparing(party, learner.id, ceremony, free) else continue
    party = Party { ..rest, learner: learner.id }
    return
  }
}

// The party with others in this person's duties, or none if it would be smaller without them.
fn sparing(party: Party, person: PerformerId, ceremony: Ceremony, free: [Candidate]) -> Party? {
  claim if result is some(found) { adds_only(free, party, found) }

  others = free.filter(it => it.id != person)
  var rest = party.without(Set.of([person]))
  if take_over(edit rest, party, ceremony, others) { return rest }

  // A musician may be able to sing instead, and leave the playing to someone else, or the reverse.
  other_seats = if party.singers.has(person) { party.musicians } else { party.singers }
  versatile = try others.first_where(it => it.sings and it.plays and other_seats.has(it.id))
  rest.singers.retain(id => id != versatile.id)
  rest.musicians.retain(id => id != versatile.id)
  if take_over(edit rest, party, ceremony, others) { rest } else { none }
}

fn learners(free: [Candidate], turns: fn(PerformerId) -> Int) -> List<Candidate> {
  free.filter(it => it.is_learner).sorted_by(it => turns(it.id))
}

// Fills as many of the party's empty places as it can. It takes few people, and those who know
// least, so that the rest can serve other hosts. `free` may include people who are in the party.
pub fn fill(edit party: Party, ceremony: Ceremony, free: [Candidate]) {
  claim adds_only(free, old party, party)

  fill_reciters(edit party, ceremony, free)
  fill_music(edit party, ceremony.singers, ceremony.musicians, free)
}

// Fills just the places that the party has lost since it `was`. Returns false if it can't fill all.
pub fn take_over(edit party: Party, was: Party, ceremony: Ceremony, free: [Candidate]) -> Bool {
  claim adds_only(free, old party, party)

  fill_reciters(edit party, ceremony, free)
  fill_music(edit party, was.singers.size, was.musicians.size, free)
  party.reciters.size == was.reciters.size
    and party.singers.size == was.singers.size
    and party.musicians.size == was.musicians.size
}

fn fill_reciters(edit party: Party, ceremony: Ceremony, free: [Candidate]) {
  claim adds_only(free, old party, party)

  for lineage in ceremony.lineages {
    if party.reciters.has(lineage) { continue }
    going = party.performers()
    able = free.filter(candidate => candidate.recites.has(lineage))
    best = able.min_by(it => (not going.has(it.id), -it.recites.size, it.breadth)) else continue
    party.reciters[lineage] = best.id
  }
}

fn fill_music(edit party: Party, singers: Int, musicians: Int, free: [Candidate]) {
  claim adds_only(free, old party, party)

  going = party.performers()
  unseated = free
    .filter(it => not party.singers.has(it.id) and not party.musicians.has(it.id))
    .sorted_by(it => (not going.has(it.id), it.breadth, it.sings and it.plays))

  // Someone who can also play sings only if that leaves enough musicians.
  var spare_players = unseated.count(it => it.plays) - max(musicians - party.musicians.size, 0)
  for candidate in unseated {
    if party.singers.size >= singers { break }
    if not candidate.sings or (candidate.plays and spare_players <= 0) { continue }
    if candidate.plays { spare_players -= 1 }
    party.singers.push(candidate.id)
  }

  for candidate in unseated {
    if party.musicians.size >= musicians { break }
    if candidate.plays and not party.singers.has(candidate.id) {
      party.musicians.push(candidate.id)
    }
  }
}
