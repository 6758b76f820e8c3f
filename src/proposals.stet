// Ways to divide the family so that a waiting invitation is served, or a confirmed party gets cover
// for whoever is missing. Proposing changes nothing.
import ./availability { Absences }
import ./board { Board, asking_site }
import ./departures { Homecomings }
import ./drafts { Draft }
import ./engagements { Decision, EngagementId }
import ./leads { Leads }
import ./offers { is_fair_offer, may_give_up }
import ./refusals { refusal }
import ./search { Arrangement, PostNumber, Site, Terms }
import ./state { State }

// Which parties may go with fewer singers or musicians. Every lineage is recited in any case.
table Sacrifice  | own: Bool | later: Bool | others: Bool {
  nobody         | false     | false       | false
  later_hosts    | false     | true        | false
  this_and_later | true      | true        | false
  this_host      | true      | false       | false
  any_host       | true      | true        | true
}

// The ways that give nothing up. Free people stand in for the missing, or the family divides.
type Kind = stand_ins | division(Sacrifice)

const ways_of_each_kind = 3

// One hard search mustn't use up the effort that the others need.
const effort_per_search = 1_000_000
const total_effort = 40_000_000

// Each way gets this much more, to settle whose party is made smaller.
const effort_for_sharing = 8_000_000

// `was_cut_short` is true if a search ran out of effort, so that there may be better ways.
pub data Proposals { ways: List<Decision> = [], was_cut_short: Bool = false }

pub fn find_ways(state: State, id: EngagementId, now: Moment) -> Proposals {
  claim if succeeds {
    every way in result.ways { is_fair_offer(state, id, way, now) }
  }

  engagement = state.engagement(id)
  needs_cover = not Absences(state).missing_from(state, engagement).is_empty()
  if engagement.status is not :waiting and not needs_cover { fail refusal(:not_waiting, [id]) }
  if Homecomings(state, now).has_party_set_out(state, engagement, now) {
    fail refusal(:too_late, [id])
  }

  var proposer = Proposer { board: Board(state, id, now) }
  if proposer.offer(state, :stand_ins) or proposer.offer(state, :division(:nobody)) {
    return proposer.found
  }

  shrinks_later = proposer.offer(state, :division(:later_hosts))
    or proposer.offer(state, :division(:this_and_later))
  shrinks_own = proposer.offer(state, :division(:this_host))
  if not shrinks_later and not shrinks_own { _ = proposer.offer(state, :division(:any_host)) }

  // If there's no other way, give up as little as will let the lineages be recited. In any case,
  // show what it would take for every remaining party to be full.
  if proposer.found.ways.is_empty() { proposer.give_up(state, :any_host) }
  proposer.give_up(state, :nobody)
  proposer.found
}

type Proposer { board: Board, found: Proposals = Proposals {}, effort: Int = total_effort }

spec fn Proposer.is_fair(self, state: State) -> Bool {
  @board.shows(state)
    and every way in @found.ways { is_fair_offer(state, @board.asking, way, @board.now) }
}

spec fn are_expendable(board: Board, state: State, sites: [Site]) -> Bool {
  every site in sites {
    0 <= site < board.stops.size
      and may_give_up(state, board.asking, board.stops[site].id, board.now)
  }
}

// Adds ways of this kind, each with a different lead. Returns false if it finds none.
fn Proposer.offer(edit self, state: State, kind: Kind) -> Bool {
  claim identical(@board, old @board)
  claim if succeeds and (old self).is_fair(state) { @is_fair(state) }

  var leads = Leads(@board)
  while leads.offered.size < ways_of_each_kind {
    found = match kind {
      :stand_ins => drafts.with_stand_ins(@board, state, leads)
      :division(sacrifice) => @divide(state, sacrifice, leads)
    }

    draft = found else break
    leads.add_from(@board, draft.way)
    @found.ways.push_unique(draft.way)

    // A lead who isn't missing isn't replaced just to give a choice.
    if draft.keeps_lead { break }
  }

  not leads.offered.is_empty()
}

// Looks for a division that keeps every engagement.
fn Proposer.divide(edit self, state: State, sacrifice: Sacrifice, leads: Leads) -> Draft? {
  claim identical(@board, old @board) and identical(@found.ways, old @found.ways)
  claim if @board.shows(state) and result is some(draft) {
    is_fair_offer(state, @board.asking, draft.way, @board.now)
  }

  terms = Terms { ..terms_for(@board, sacrifice), barred: leads.barred_moves(@board) }
  first_found = try @solve(terms)
  arrangement = @share_by_rank(terms, first_found)
  drafts.from_search(@board, state, leads, arrangement)
}

// Adds ways that give up clashing engagements, but only those of lower rank than this one.
fn Proposer.give_up(edit self, state: State, sacrifice: Sacrifice) {
  claim identical(@board, old @board)
  claim if (old self).is_fair(state) { @is_fair(state) }

  var expendable = expendable_sites(@board)
  for _ in 0..ways_of_each_kind {
    invariant if (old self).is_fair(state) {
      @is_fair(state) and are_expendable(@board, state, expendable)
    }

    (dropped, first_found) = @drop_fewest(expendable, sacrifice) else return
    first = dropped.first() else return
    arrangement = @share_by_rank(terms_for(@board, sacrifice, dropped), first_found, dropped)
    @found.ways.push_unique(
      drafts.from_search(@board, state, Leads(@board), arrangement, dropped).way
    )
    expendable.retain(site => site != first)
  }
}

// In order of precedence, and then in the order that they were entered.
fn expendable_sites(board: Board) -> List<Site> {
  claim every state: State {
    if board.shows(state) { are_expendable(board, state, result) }
  }

  List
    .filled_by(board.stops.size, site => site)
    .filter(site => {
      comes_later(board, site)
        and board.puzzle.clashes[asking_site][site]
        and not board.stops[site].has_set_out
    })
    .sorted_by(site => (board.stops[site].precedence, board.stops[site].id[..]))
}

// Drops them all, and then takes back each one that can be kept, in their order.
fn Proposer.drop_fewest(
  edit self,
  expendable: [Site],
  sacrifice: Sacrifice,
) -> (List<Site>, Arrangement)? {
  claim identical(@board, old @board) and identical(@found.ways, old @found.ways)
  claim if result is some((sites, _)) {
    every site in sites { expendable.has(site) }
  }

  claim if result is some((_, found)) { @board.puzzle.allows_all(@board.start, found) }

  var dropped = copy expendable
  var arrangement = try @solve(terms_for(@board, sacrifice, dropped))
  for site in expendable {
    fewer = dropped.filter(other => other != site)
    if @solve(terms_for(@board, sacrifice, fewer)) is some(better) {
      dropped = fewer
      arrangement = better
    } else if @effort <= 0 {
      @found.was_cut_short = true
      return none  // The rest haven't been tried, so this might give up far more than it has to.
    }
  }

  (dropped, arrangement)
}

// The search takes from any party that `terms` lets go short. This gives each of those back as many
// as it can have, in order of rank, at the cost of only those that come after it.
fn Proposer.share_by_rank(
  edit self,
  take terms: Terms,
  take arrangement: Arrangement,
  dropped: [Site] = [],
) -> Arrangement {
  claim identical(@board, old @board) and identical(@found.ways, old @found.ways)
  claim if starts_within(old terms, @board)
      and @board.puzzle.allows_all(@board.start, old arrangement) {
    @board.puzzle.allows_all(@board.start, result)
  }

  effort_for_others = replace(edit @effort, effort_for_sharing)
  for post in posts_by_rank(@board, dropped) {
    wanted = needed_at(@board, post, :nobody)
    while arrangement[post].size < wanted and @effort > 0 {
      terms.needed[post] = arrangement[post].size + 1
      arrangement = @solve(Terms { ..terms, start: copy arrangement }) else break
    }

    terms.needed[post] = min(arrangement[post].size, wanted)
  }

  if @effort <= 0 { @found.was_cut_short = true }

  // Now that each party's size is settled, it may take fewer moves to get there.
  @effort = effort_per_search
  direct = @solve(terms)
  @effort = effort_for_others
  direct else arrangement
}

// An equal whose party is confirmed comes before the one that is asking.
fn posts_by_rank(board: Board, dropped: [Site]) -> List<PostNumber> {
  gone = Set.of(dropped)
  posts = board.puzzle.posts
  List
    .filled_by(posts.size, post => post)
    .filter(post => not gone.has(posts[post].site))
    .sorted_by(post => (board.stops[posts[post].site].precedence, posts[post].site == asking_site))
}

fn Proposer.solve(edit self, take terms: Terms) -> Arrangement? {
  claim identical(@board, old @board) and identical(@found.ways, old @found.ways)
  claim if result is some(found) and starts_within(terms, @board) {
    @board.puzzle.allows_all(@board.start, found)
  }

  allowed = min(effort_per_search, @effort)
  var left = allowed
  outcome = search.solve(@board.puzzle, terms, edit left)
  @effort -= allowed - left
  match take outcome {
    :found(arrangement) => return arrangement
    :impossible => {}
    :out_of_effort => @found.was_cut_short = true
  }

  none
}

// Nobody starts at a post that they don't hold today and aren't able to.
spec fn starts_within(terms: Terms, board: Board) -> Bool {
  board.puzzle.allows_all(board.start, terms.start)
}

fn terms_for(board: Board, sacrifice: Sacrifice, dropped: [Site] = []) -> Terms {
  claim starts_within(result, board)

  var terms = Terms { start: [], needed: [], barred: Set() }
  gone = Set.of(dropped)
  for post, holders in board.start {
    is_dropped = gone.has(board.puzzle.posts[post].site)
    terms.start.push(if is_dropped { [] } else { holders })
    terms.needed.push(if is_dropped { 0 } else { needed_at(board, post, sacrifice) })
  }

  terms
}

fn needed_at(board: Board, post: PostNumber, sacrifice: Sacrifice) -> Int {
  site = board.puzzle.posts[post].site
  wanted = match board.jobs[post] {
    :recite(_) => return 1
    :learn => return 0
    :sing => board.stops[site].singers
    :play => board.stops[site].musicians
  }

  if site == asking_site {
    return if sacrifice.own { 0 } else { wanted }
  }

  may_shrink = if comes_later(board, site) { sacrifice.later } else { sacrifice.others }
  if may_shrink { 0 } else { wanted }
}

// Only rank counts here. An equal that was entered later keeps what has been confirmed.
fn comes_later(board: Board, site: Site) -> Bool {
  board.stops[site].precedence > board.stops[asking_site].precedence
}
