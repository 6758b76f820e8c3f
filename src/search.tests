import random

// Three sites in a row, where the middle one clashes with both ends.
fn in_a_row() -> List<List<Bool>> {
  [[false, true, false], [true, false, true], [false, true, false]]
}

fn reciting(site: Site, take able: List<Person>) -> Post {
  Post { site, duty: :recitation, able, is_fixed: false }
}

test "a move can set off a chain of others, unless one of the posts is fixed" {
  var puzzle = Puzzle {
    people: 3,
    posts: [reciting(0, [0]), reciting(1, [0, 1]), reciting(2, [1, 2])],
    clashes: in_a_row(),
  }

  terms = Terms { start: [[], [0], [1]], needed: [1, 1, 1], barred: Set() }
  var effort = 1_000, little = 5
  expect solve(puzzle, terms, edit effort) == :found([[0], [1], [2]])
  expect solve(puzzle, terms, edit little) == :out_of_effort
  puzzle.posts[2].is_fixed = true
  expect solve(puzzle, terms, edit effort) == :impossible
}

// The model: whether one person may hold all of these posts.
fn can_hold(puzzle: Puzzle, posts: [Post]) -> Bool {
  for i, a in posts {
    for b in posts[..i] {
      if a.site != b.site {
        if puzzle.clashes[a.site][b.site] { return false }
      } else if a.duty is :learning
          or b.duty is :learning
          or (a.duty is :music and b.duty is :music) {
        return false
      }
    }
  }

  true
}

// The model: tries every set of posts for every person from `person` on.
fn is_possible(puzzle: Puzzle, needed: [Int], person: Person) -> Bool {
  if person == puzzle.people { return needed.all(n => n <= 0) }
  for subset in 0..(1 << needed.size) {
    chosen = List.filled_by(needed.size, i => i).filter(i => ((subset >> i) & 1) == 1)
    if chosen.any(i => needed[i] <= 0 or not puzzle.posts[i].able.has(person)) { continue }
    if not can_hold(puzzle, chosen.map(i => puzzle.posts[i])) { continue }
    rest = List.filled_by(needed.size, i => if chosen.has(i) { needed[i] - 1 } else { needed[i] })
    if is_possible(puzzle, rest, person + 1) { return true }
  }

  false
}

fn posts_of(puzzle: Puzzle, arrangement: Arrangement, person: Person) -> List<Post> {
  List
    .filled_by(arrangement.size, i => i)
    .filter(i => arrangement[i].has(person))
    .map(i => puzzle.posts[i])
}

test "it finds an arrangement exactly when trying them all does" (seed: u64) {
  var rng = random.new(seed), puzzle = Puzzle { people: 4, posts: [], clashes: in_a_row() }
  var terms = Terms { start: [], needed: [], barred: Set() }
  for _ in 0..5 {
    able = List.filled_by(4, i => i).filter(_ => rng.below(3) > 0)
    post = Post { site: rng.below(3), duty: Duty.all[rng.below(3)], able, is_fixed: false }
    holders = able.filter(person => {
      rng.below(2) == 0 and can_hold(puzzle, posts_of(puzzle, terms.start, person) + [post])
    })

    puzzle.posts.push(post)
    terms.start.push(holders)
    terms.needed.push(rng.below(3))
  }

  var effort = 1_000_000
  outcome = solve(puzzle, terms, edit effort)
  expect (outcome == :impossible) == not is_possible(puzzle, terms.needed, 0)
  if outcome == :impossible { return }

  :found(found) = outcome else panic("a small puzzle takes little effort")
  for person in 0..4 { expect can_hold(puzzle, posts_of(puzzle, found, person)) }
  for i, holders in found {
    expect Set.of(holders).size == holders.size and holders.size >= terms.needed[i]
    expect holders.all(person => puzzle.posts[i].able.has(person))
  }
}
