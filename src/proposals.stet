// Ways to divide the family so that a waiting invitation is served. Proposing changes nothing.
import ./board { Board, lead_post, newcomer }
import ./engagements { Decision, EngagementId }
import ./refusals { refusal }
import ./search { Arrangement, Person, PostNumber, Site, Terms }
import ./state { State }

// Which parties may go with fewer singers or musicians. Every lineage is recited in any case.
table Sacrifice | own: Bool | later: Bool | others: Bool {
  nobody        | false     | false       | false
  later_hosts   | false     | true        | false
  this_host     | true      | false       | false
  any_host      | true      | true        | true
}

const ways_of_each_kind = 3

// Each search takes some tens of milliseconds at most.
const effort_per_search = 1_000_000

// `was_cut_short` is true if a search ran out of effort, so that there may be better ways.
pub data Proposals { ways: List<Decision> = [], was_cut_short: Bool = false }

pub fn propose(state: State, id: EngagementId, now: Moment) -> Proposals {
  engagement = state.engagement(id)
  if engagement.status is not :waiting { fail refusal(:not_waiting, [id]) }
  if state.atlas.departure(engagement.ceremony.visit) < now { fail refusal(:too_late, [id]) }

  var proposer = Proposer { board: Board(state, id, now) }
  if proposer.divide(state, :nobody) { return proposer.found }

  shrinks_later = proposer.divide(state, :later_hosts)
  shrinks_own = proposer.divide(state, :this_host)
  if not shrinks_later and not shrinks_own { _ = proposer.divide(state, :any_host) }
  proposer.found
}

type Proposer { board: Board, found: Proposals = Proposals {} }

// Adds divisions that keep every engagement, each with a different lead. Returns false if it finds
// none.
fn Proposer.divide(edit self, state: State, sacrifice: Sacrifice) -> Bool {
  var barred = Set<(PostNumber, Person)>()
  while barred.size < ways_of_each_kind {
    arrangement = @solve(Terms { ..terms(@board, sacrifice), barred }) else break
    @found.ways.push_unique(@board.decision(state, arrangement))
    barred.add((lead_post, arrangement[lead_post][0]))
  }

  not barred.is_empty()
}

fn Proposer.solve(edit self, take terms: Terms) -> Arrangement? {
  var effort = effort_per_search
  match take search.solve(@board.puzzle, terms, edit effort) {
    :found(arrangement) => return arrangement
    :impossible => {}
    :out_of_effort => @found.was_cut_short = true
  }

  none
}

fn terms(board: Board, sacrifice: Sacrifice) -> Terms {
  needed = List.filled_by(board.jobs.size, post => needed_at(board, post, sacrifice))
  Terms { start: board.start, needed, barred: Set() }
}

// The newcomer needs what its invitation asks for, and a confirmed party needs what it has.
fn needed_at(board: Board, post: PostNumber, sacrifice: Sacrifice) -> Int {
  site = board.puzzle.posts[post].site
  ceremony = board.stops[site].ceremony
  asked = match board.jobs[post] {
    :recite(_) => return 1
    :learn => return 0
    :sing => ceremony.singers
    :play => ceremony.musicians
  }

  if site == newcomer {
    return if sacrifice.own { 0 } else { asked }
  }

  may_shrink = if comes_later(board, site) { sacrifice.later } else { sacrifice.others }
  if may_shrink { 0 } else { min(asked, board.start[post].size) }
}

fn comes_later(board: Board, site: Site) -> Bool {
  board.stops[site].precedence > board.stops[newcomer].precedence
}
