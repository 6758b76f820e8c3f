// Lays the diary out as a puzzle for the search, and turns its answers back into parties.
import ./engagements { Ceremony, Decision, EngagementId, Party }
import ./fairness { rank_of }
import ./forming { Candidate }
import ./journeys { is_too_late_to_leave }
import ./records { LineageId, PerformerId, last_rank }
import ./search { Arrangement, Duty, Person, Post, PostNumber, Puzzle, Site }
import ./state { State }
import ./travel

// The invitation to be served is the first site, and its lead is the first post.
pub const newcomer: Site = 0
pub const lead_post: PostNumber = 0

pub type Job = recite(LineageId) | sing | play | learn

// An engagement, with its present party. One that has set out is left as it is.
pub data Stop {
  id: EngagementId,
  ceremony: Ceremony,
  party: Party,
  precedence: Int,
  has_set_out: Bool,
  candidates: List<Candidate>,
}

// `stops` has an item for each site, `jobs` for each post, and `people` for each person.
pub type Board {
  pub readonly now: Moment,
  pub readonly stops: List<Stop> = [],
  pub readonly jobs: List<Job> = [],
  pub readonly puzzle: Puzzle,
  pub readonly start: Arrangement = [],
  people: List<PerformerId>,
}

// The stops are as the diary has them, and all but the newcomer are confirmed.
pub spec fn Board.shows(self, state: State) -> Bool {
  @stops.size > 0
    and @puzzle.clashes.size == @stops.size
    and @puzzle.clashes[newcomer].size == @stops.size
    and every site, stop in @stops {
      stop.shows(state, @now)
        and (site == newcomer or state.engagements.row(stop.id)?.status is some(:confirmed(_)))
        and @puzzle.clashes[newcomer][site] == fairness.clashes(state, @stops[newcomer].id, stop.id)
    }
}

spec fn Stop.shows(self, state: State, now: Moment) -> Bool {
  state.engagements.row(@id) is some(engagement)
    and @precedence == (rank_of(state, @id) else last_rank + 1)
    and @has_set_out == is_too_late_to_leave(state.atlas, engagement.ceremony.visit, now)
}

pub fn Board.new(state: State, id: EngagementId, now: Moment) -> Board {
  claim if succeeds {
    result.shows(state) and result.stops[newcomer].id == id and result.now == now
  }

  roster = state.roster()
  people = roster.keys()
  numbers = Map.of_pairs(List.filled_by(people.size, i => (people[i], i)))
  confirmed = state.confirmed_after(now - travel.longest_journey)
  engagements = [(copy id, state.engagement(id))] + confirmed
  clashes = engagements.map(((_, a)) => {
    engagements.map(((_, b)) => state.atlas.clash(a.ceremony.visit, b.ceremony.visit))
  })

  var board = Board { now, puzzle: Puzzle { people: people.size, posts: [], clashes }, people }
  for site, (stop_id, engagement) in engagements {
    invariant board.now == now and board.stops.size == site
    invariant every i, stop in board.stops {
      stop.id == engagements[i].0 and stop.shows(state, now)
    }

    ceremony = engagement.ceremony
    departure = state.atlas.departure(ceremony.visit)
    stop = Stop {
      id: stop_id,
      ceremony,
      party: engagement.party() else Party {},
      precedence: state.precedence(ceremony),
      has_set_out: departure < now,
      candidates: forming.candidates(roster, ceremony, state.away_at(departure))
        .sorted_by(it => it.breadth),
    }

    board.add_stop(stop, numbers)
  }

  board
}

fn Board.add_stop(edit self, take stop: Stop, numbers: Map<PerformerId, Person>) {
  claim identical(@stops, old @stops + [stop])

  for job in stop.ceremony.lineages.map(lineage => Job.recite(lineage))
      + [Job.sing, Job.play, Job.learn] {
    able = stop.candidates.filter(it => job.suits(it)).map(it => numbers[it.id])
    @puzzle.posts.push(Post {
      site: @stops.size,
      duty: job.duty(),
      able,
      is_fixed: stop.has_set_out,
    })

    @start.push(job.holders(stop.party).map(id => numbers[id]))
    @jobs.push(job)
  }

  @stops.push(stop)
}

fn Job.duty(self) -> Duty {
  match self {
    :recite(_) => :recitation
    :sing | :play => :music
    :learn => :learning
  }
}

fn Job.suits(self, candidate: Candidate) -> Bool {
  match self {
    :recite(lineage) => candidate.recites.has(lineage)
    :sing => candidate.sings
    :play => candidate.plays
    :learn => candidate.is_learner
  }
}

fn Job.holders(self, party: Party) -> List<PerformerId> {
  match self {
    :recite(lineage) => if party.reciters.get(lineage) is some(id) { [id] } else { [] }
    :sing => party.singers
    :play => party.musicians
    :learn => if party.learner is some(id) { [id] } else { [] }
  }
}

// Returns the parties that differ from today's. Their empty places go to anyone who is left over.
pub fn Board.decision(
  self,
  state: State,
  arrangement: Arrangement,
  dropped: [Site] = [],
) -> Decision {
  claim result.parties.has(@stops[newcomer].id)
  claim result.give_up == dropped.map(site => @stops[site].id)

  var parties = List.filled(@stops.size, Party {}), changed = Set.of([newcomer])
  for post, holders in arrangement {
    site = @puzzle.posts[post].site
    if holders != @start[post] and not dropped.has(site) { changed.add(site) }
    for person in holders { @jobs[post].seat(edit parties[site], @people[person]) }
  }

  in_order = changed.keys().sorted_by(site => @stops[site].precedence)
  for site in in_order {
    free = @free_for(site, parties)
    forming.fill(edit parties[site], @stops[site].ceremony, free)
  }

  for site in in_order {
    free = @free_for(site, parties)
    forming.fill_learner(edit parties[site], free, id => state.turns_as_learner(id))
  }

  Decision {
    parties: Map.of(in_order, site => (@stops[site].id, parties[site])),
    give_up: dropped.map(site => @stops[site].id),
  }
}

fn Job.seat(self, edit party: Party, id: PerformerId) {
  match self {
    :recite(lineage) => party.reciters[lineage] = id
    :sing => party.singers.push(id)
    :play => party.musicians.push(id)
    :learn => party.learner = id
  }
}

fn Board.free_for(self, site: Site, parties: [Party]) -> List<Candidate> {
  var busy = Set<PerformerId>()
  for other, party in parties {
    if other != site and @puzzle.clashes[site][other] { busy.add_all(party.people()) }
  }

  if parties[site].learner is some(learner) { busy.add(learner) }
  @stops[site].candidates.filter(it => not busy.has(it.id))
}
