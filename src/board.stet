// Lays the diary out as a puzzle for the search, and turns its answers back into parties.
import ./availability { Absences }
import ./departures { Homecomings }
import ./engagements { Ceremony, EngagementId, Party }
import ./fairness { rank_of }
import ./forming { Candidate }
import ./journeys { is_under_way }
import ./offers { may_all_go, may_go }
import ./records { LineageId, PerformerId, last_rank }
import ./search { Arrangement, Duty, Person, Post, PostNumber, Puzzle, Site }
import ./soundness { goes }
import ./state { State }
import ./travel

// The engagement that is asking, for a party or for cover, is the first site. Its lead is the first
// post.
pub const asking_site: Site = 0
pub const lead_post: PostNumber = 0

pub type Job = recite(LineageId) | sing | play | learn

// An engagement and its present party, less whoever is missing if it's the one that is asking. One
// that has set out is left as it is. With fewer than `singers` or `musicians`, it counts as
// smaller.
pub data Stop {
  id: EngagementId,
  ceremony: Ceremony,
  party: Party,
  singers: Int,
  musicians: Int,
  precedence: Int,
  has_set_out: Bool,
  candidates: List<Candidate>,
}

// `stops` has an item for each site, `jobs` for each post, and `people` for each person.
pub type Board {
  pub readonly asking: EngagementId,
  pub readonly now: Moment,
  pub readonly stops: List<Stop> = [],
  pub readonly jobs: List<Job> = [],
  pub readonly puzzle: Puzzle,
  pub readonly start: Arrangement = [],
  pub readonly people: List<PerformerId>,
}

// The stops are as the diary has them, and all but the one that is asking are confirmed.
pub spec fn Board.shows(self, state: State) -> Bool {
  @stops.size > 0
    and @stops[asking_site].id == @asking
    and @seats_only_those_who_may_go(state)
    and @puzzle.clashes.size == @stops.size
    and @puzzle.clashes[asking_site].size == @stops.size
    and every site, stop in @stops {
      stop.shows(state, @asking, @now)
        and (site == asking_site or state.engagements.row(stop.id)?.status is some(:confirmed(_)))
        and @puzzle.clashes[asking_site][site]
          == fairness.clashes(state, @stops[asking_site].id, stop.id)
    }
}

// That covers whoever holds a post at the start, and whoever the search may move to it.
spec fn Board.seats_only_those_who_may_go(self, state: State) -> Bool {
  @start.size == @puzzle.posts.size and every number, post in @puzzle.posts {
    0 <= post.site < @stops.size
      and (every person in @start[number] { @may_go(state, post.site, person) })
      and every person in post.able { @may_go(state, post.site, person) }
  }
}

spec fn Board.may_go(self, state: State, site: Site, person: Person) -> Bool {
  @stops.get(site) is some(stop)
    and @people.get(person) is some(id)
    and may_go(state, @asking, stop.id, id, @now)
}

spec fn Stop.shows(self, state: State, asking: EngagementId, now: Moment) -> Bool {
  state.engagements.row(@id) is some(engagement)
    and @precedence == (rank_of(state, @id) else last_rank + 1)
    and @has_set_out == is_under_way(state, engagement, now)
    and may_all_go(state, asking, @id, @party, now)
    and every candidate in @candidates { may_go(state, asking, @id, candidate.id, now) }
}

spec fn is_numbering(numbers: Map<PerformerId, Person>, people: [PerformerId]) -> Bool {
  every id, number in numbers { people.get(number) == id }
}

pub fn Board.new(state: State, id: EngagementId, now: Moment) -> Board {
  claim if succeeds {
    result.shows(state) and result.asking == id and result.now == now
  }

  roster = state.roster()
  absences = Absences(state)
  homecomings = Homecomings(state, now)
  people = roster.keys()
  numbers = Map.of_pairs(List.filled_by(people.size, i => (people[i], i)))
  var confirmed = state.confirmed_after(now - travel.longest_journey)
  confirmed.retain(((other, _)) => other != id)
  engagements = [(copy id, state.engagement(id))] + confirmed
  clashes = engagements.map(((_, a)) => {
    engagements.map(((_, b)) => state.atlas.clash(a.ceremony.visit, b.ceremony.visit))
  })

  var board = Board {
    asking: id,
    now,
    puzzle: Puzzle { people: people.size, posts: [], clashes },
    people,
  }

  for site, (stop_id, engagement) in engagements {
    invariant board.asking == id and board.now == now and board.stops.size == site
    invariant is_numbering(numbers, board.people) and board.seats_only_those_who_may_go(state)
    invariant every i, stop in board.stops {
      stop.id == engagements[i].0 and stop.shows(state, id, now)
    }

    ceremony = engagement.ceremony
    has_set_out = homecomings.has_party_set_out(state, engagement, now)
    absent = absences.absent_for(state, ceremony.visit)
    away = homecomings.away_at(state.atlas.departure(ceremony.visit)).union(absent)
    candidates = if has_set_out { [] } else { forming.candidates(roster, ceremony, away) }
    party = engagement.party()
    leaving = if site == asking_site { absent } else { Set<PerformerId>() }
    stop = Stop {
      id: stop_id,
      ceremony,
      party: party?.without(leaving) else Party {},
      singers: min(ceremony.singers, party?.singers.size else ceremony.singers),
      musicians: min(ceremony.musicians, party?.musicians.size else ceremony.musicians),
      precedence: state.precedence(ceremony),
      has_set_out,
      candidates: candidates.sorted_by(it => it.breadth),
    }

    board.add_stop(stop, numbers)
  }

  board
}

fn Board.add_stop(edit self, take stop: Stop, numbers: Map<PerformerId, Person>) {
  claim identical(@stops, old @stops + [stop])
  claim every state: State {
    if is_numbering(numbers, @people)
        and stop.shows(state, @asking, @now)
        and (old self).seats_only_those_who_may_go(state) {
      @seats_only_those_who_may_go(state)
    }
  }

  for job in stop.ceremony.lineages.map(lineage => Job.recite(lineage))
      + [Job.sing, Job.play, Job.learn] {
    able = stop.candidates.filter(it => job.suits(it)).map(it => numbers[it.id])
    @puzzle.posts.push(Post {
      site: @stops.size,
      duty: job.duty(),
      able,
      is_fixed: stop.has_set_out,
    })

    @start.push(job.holders(stop.party).map(id => numbers[id]))
    @jobs.push(job)
  }

  @stops.push(stop)
}

fn Job.duty(self) -> Duty {
  match self {
    :recite(_) => :recitation
    :sing | :play => :music
    :learn => :learning
  }
}

fn Job.suits(self, candidate: Candidate) -> Bool {
  match self {
    :recite(lineage) => candidate.recites.has(lineage)
    :sing => candidate.sings
    :play => candidate.plays
    :learn => candidate.is_learner
  }
}

fn Job.holders(self, party: Party) -> List<PerformerId> {
  claim every id in result { goes(party, id) }

  match self {
    :recite(lineage) => if party.reciters.get(lineage) is some(id) { [id] } else { [] }
    :sing => party.singers
    :play => party.musicians
    :learn => if party.learner is some(id) { [id] } else { [] }
  }
}

// The party that the arrangement gives each site.
pub fn Board.parties_in(self, arrangement: Arrangement) -> List<Party> {
  claim every state: State {
    if @shows(state) and @puzzle.allows_all(@start, arrangement) { @may_all_go(state, result) }
  }

  var parties = List.filled(@stops.size, Party {})
  for post, holders in arrangement {
    invariant every state: State {
      if @shows(state) and @puzzle.allows_all(@start, arrangement) { @may_all_go(state, parties) }
    }

    for person in holders {
      invariant every state: State {
        if @shows(state) and @puzzle.allows_all(@start, arrangement) { @may_all_go(state, parties) }
      }

      @jobs[post].seat(edit parties[@puzzle.posts[post].site], @people[person])
    }
  }

  parties
}

// The site that is asking, and the others whose party the arrangement changes, in order of
// precedence. It leaves out those that are `dropped`.
pub fn Board.sites_changed_by(self, arrangement: Arrangement, dropped: [Site]) -> List<Site> {
  claim result.has(asking_site)

  var changed = Set.of([asking_site])
  for post, holders in arrangement {
    invariant changed.has(asking_site)

    site = @puzzle.posts[post].site
    if holders != @start[post] and not dropped.has(site) { changed.add(site) }
  }

  changed.keys().sorted_by(site => @stops[site].precedence)
}

pub spec fn Board.may_all_go(self, state: State, parties: [Party]) -> Bool {
  parties.size == @stops.size
    and every site, party in parties { may_all_go(state, @asking, @stops[site].id, party, @now) }
}

fn Job.seat(self, edit party: Party, id: PerformerId) {
  claim every person: PerformerId {
    if goes(party, person) { person == id or goes(old party, person) }
  }

  match self {
    :recite(lineage) => party.reciters[lineage] = id
    :sing => party.singers.push(id)
    :play => party.musicians.push(id)
    :learn => party.learner = id
  }
}

// Who could take a place or a duty at the site, if the family went in these parties.
pub fn Board.free_for(self, site: Site, parties: [Party]) -> List<Candidate> {
  claim every candidate in result { @stops[site].candidates.has(candidate) }

  var busy = Set<PerformerId>()
  for other, party in parties {
    if other != site and @puzzle.clashes[site][other] { busy.add_all(party.people()) }
  }

  if parties[site].learner is some(learner) { busy.add(learner) }
  @stops[site].candidates.filter(it => not busy.has(it.id))
}
