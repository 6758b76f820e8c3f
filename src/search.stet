// Moves people between clashing ceremonies until every post has as many as it needs.
//
// It starts from the present parties. It fills an empty place, which may empty one elsewhere, and
// goes on from there, so only the parties that are in the way are disturbed. It backtracks, so it
// finds an arrangement if there is one. That can take exponential time, so its effort is limited.

// These are positions in the caller's lists.
pub type Person = Int
pub type Site = Int
pub type PostNumber = Int

pub type Duty = recitation | music | learning

table can_combine(a: Duty, b: Duty) -> Bool {
  :recitation | :recitation or :music => true
  :music      | :recitation           => true
  _           | _                     => false
}

// One job at one ceremony, such as singing, or reciting a certain lineage. `able` is in order of
// preference. Nobody is taken from a post that `is_fixed`.
pub data Post { site: Site, duty: Duty, able: List<Person>, is_fixed: Bool }

// `clashes[a][b]` says whether two different sites clash.
pub data Puzzle { people: Size, posts: List<Post>, clashes: List<List<Bool>> }

// Who holds each post.
pub type Arrangement = List<List<Person>>

// `needed` has a number for each post. Nobody is moved to a post that they're `barred` from.
pub data Terms { start: Arrangement, needed: List<Int>, barred: Set<(PostNumber, Person)> }

pub type Outcome = found(Arrangement) | impossible | out_of_effort

// They held the post at the start, or are able to.
pub spec fn Puzzle.allows(self, start: Arrangement, post: PostNumber, person: Person) -> Bool {
  (0 <= post < start.size and start[post].has(person))
    or (0 <= post < @posts.size and @posts[post].able.has(person))
}

pub spec fn Puzzle.allows_all(self, start: Arrangement, arrangement: Arrangement) -> Bool {
  every post, holders in arrangement {
    every person in holders { @allows(start, post, person) }
  }
}

// Takes what it spends from `effort`, which counts the posts and people that it looks at.
pub fn solve(puzzle: Puzzle, take terms: Terms, edit effort: Int) -> Outcome {
  claim if result is :found(arrangement) { puzzle.allows_all(terms.start, arrangement) }

  var search = Search(puzzle, terms, effort)
  outcome: Outcome = {
    if search.complete(puzzle) { Outcome.found(search.holders) } else { Outcome.impossible }
  } catch OutOfEffort {} {
    :out_of_effort
  }

  effort = search.effort
  outcome
}

type OutOfEffort {}

type Search {
  holders: Arrangement,
  held_by: List<List<PostNumber>>,  // for each person
  needed: List<Int>,
  watched: List<PostNumber>,          // every post that may be short
  pinned: Set<(PostNumber, Person)>,  // the moves so far, which a later move can't undo
  barred: Set<(PostNumber, Person)>,
  effort: Int,
  start: ProofOnly<Arrangement>,
}

spec fn Search.is_allowed(self, puzzle: Puzzle) -> Bool {
  puzzle.allows_all(@start, @holders) and every person, posts in @held_by {
    every post in posts { puzzle.allows(@start, post, person) }
  }
}

fn Search.new(puzzle: Puzzle, take terms: Terms, effort: Int) -> Search {
  claim result.is_allowed(puzzle) and result.start == terms.start

  Terms { start, needed, barred } = take terms
  var held_by = List.filled(puzzle.people, List<PostNumber>()), watched = List<PostNumber>()
  for post, holders in start {
    for person in holders { held_by[person].push(post) }
    if holders.size < needed[post] { watched.push(post) }
  }

  left = effort - start.sum(holders => holders.size + 1)
  Search {
    start: proof_only(start),
    holders: start,
    held_by,
    needed,
    watched,
    pinned: Set(),
    barred,
    effort: left,
  }
}

data Move { post: PostNumber, person: Person, vacates: List<PostNumber> }

// It may be made, and undone.
spec fn Move.is_allowed(self, puzzle: Puzzle, start: Arrangement) -> Bool {
  puzzle.allows(start, @post, @person)
    and every post in @vacates { puzzle.allows(start, post, @person) }
}

// Returns true once no post is short. If it returns false, it has put everyone back.
// allow(may-not-terminate): each level spends effort, and more than the one above it.
fn Search.complete(edit self, puzzle: Puzzle) -> Bool {
  claim @start == old @start
  claim if (old self).is_allowed(puzzle) { @is_allowed(puzzle) }

  moves = @moves_for_hardest_post(puzzle) else return true
  for move in moves {
    watched_before = @watched.size
    places = @make(move)
    if @complete(puzzle) { return true }

    @undo(move, places)
    @watched.truncate(watched_before)

    // That ruled out this person for the post, in whatever order its places are filled.
    @barred.add((move.post, move.person))
  }

  for move in moves { _ = @barred.swap_remove((move.post, move.person)) }
  false
}

// Returns none if no post is short. Otherwise the moves that disturb least come first.
fn Search.moves_for_hardest_post(edit self, puzzle: Puzzle) -> List<Move>? {
  claim if succeeds and @is_allowed(puzzle) and result is some(found) {
    every move in found { move.is_allowed(puzzle, @start) }
  }

  var fewest: List<Move>? = none
  for post in copy @watched {
    @effort -= 1
    if @holders[post].size >= @needed[post] { continue }

    able = puzzle.posts[post].able
    @effort -= able.sum(person => @held_by[person].size + 1)
    if @effort < 0 { fail OutOfEffort {} }

    moves = able.filter_map(person => @move_for(puzzle, post, person))
    if moves.size < @needed[post] - @holders[post].size { return List<Move>() }
    if fewest is some(best) and best.size <= moves.size { continue }
    fewest = moves
  }

  (try fewest).sorted_by(move => {
    site = puzzle.posts[move.post].site
    is_there = @held_by[move.person].any(post => puzzle.posts[post].site == site)
    (
      move.vacates.count(post => @holders[post].size <= @needed[post]),
      move.vacates.size,
      not is_there,
    )
  })
}

fn Search.move_for(self, puzzle: Puzzle, post: PostNumber, person: Person) -> Move? {
  if @held_by[person].has(post) or @barred.has((post, person)) { return none }

  vacates = @held_by[person].filter(other => puzzle.excludes(post, other))
  if vacates.any(other => puzzle.posts[other].is_fixed or @pinned.has((other, person))) {
    return none
  }

  Move { post, person, vacates }
}

fn Puzzle.excludes(self, a: PostNumber, b: PostNumber) -> Bool {
  first = @posts[a]
  second = @posts[b]
  if first.site == second.site { return not can_combine(first.duty, second.duty) }
  @clashes[first.site][second.site]
}

// Returns where the person stood in each post that they left, so that undoing this keeps the order.
fn Search.make(edit self, move: Move) -> List<Int> {
  claim every puzzle: Puzzle {
    if (old self).is_allowed(puzzle) and move.is_allowed(puzzle, @start) { @is_allowed(puzzle) }
  }

  var places = List<Int>()
  for post in move.vacates {
    place = @holders[post].find(move.person) else panic("held_by matches holders")
    _ = @holders[post].remove(place)
    places.push(place)
    @watched.push(post)
  }

  @held_by[move.person].retain(post => not move.vacates.has(post))
  @held_by[move.person].push(move.post)
  @holders[move.post].push(move.person)
  @pinned.add((move.post, move.person))
  places
}

fn Search.undo(edit self, move: Move, places: [Int]) {
  claim every puzzle: Puzzle {
    if (old self).is_allowed(puzzle) and move.is_allowed(puzzle, @start) { @is_allowed(puzzle) }
  }

  _ = @pinned.swap_remove((move.post, move.person))
  _ = @holders[move.post].pop()
  @held_by[move.person].retain(post => post != move.post)
  @held_by[move.person].extend(move.vacates)
  for i, post in move.vacates { @holders[post].insert(places[i], move.person) }
}
