// Writes out one way as a decision, with its empty places and learners' places filled.
import ./board { Board, asking_site, lead_post }
import ./engagements { Decision, Party }
import ./forming
import ./leads { Leads }
import ./offers { is_fair_offer, may_all_go }
import ./search { Arrangement, Site }
import ./state { State }

// `keeps_lead` is true if the engagement that is asking has a lead today, and nobody had to take
// their place.
pub data Draft { way: Decision, keeps_lead: Bool }

// Free people take over from those who are missing, and nobody else is moved. Returns none if the
// engagement that is asking has no party, or too few are free.
pub fn with_stand_ins(board: Board, state: State, leads: Leads) -> Draft? {
  claim if succeeds and board.shows(state) and result is some(found) {
    is_fair_offer(state, board.asking, found.way, board.now)
  }

  was = try state.engagement(board.asking).party()
  stop = board.stops[asking_site]
  going = was.people()
  free =
    board.free_for(asking_site, board.stops.map(it => it.party)).filter(it => not going.has(it.id))
  var party = copy stop.party
  if not forming.take_over(edit party, was, stop.ceremony, leads.stand_ins_among(free)) {
    return none
  }

  forming.fill_learner(
    edit party,
    stop.ceremony,
    leads.helpers_among(free),
    id => state.turns_as_learner(id),
  )
  Draft {
    way: Decision { parties: Map.of_pairs([(board.asking, party)]), give_up: [] },
    keeps_lead: stop.party.lead(stop.ceremony) is not none,
  }
}

// The parties that the search has changed, and the engagements that it has `dropped`.
pub fn from_search(
  board: Board,
  state: State,
  leads: Leads,
  arrangement: Arrangement,
  dropped: [Site] = [],
) -> Draft {
  claim if board.shows(state) { result.way.parties.has(board.asking) }
  claim result.way.give_up == dropped.map(site => board.stops[site].id)
  claim if board.shows(state) and board.puzzle.allows_all(board.start, arrangement) {
    every id, party in result.way.parties { may_all_go(state, board.asking, id, party, board.now) }
  }

  var parties = board.parties_in(arrangement)
  changed = board.sites_changed_by(arrangement, dropped)

  // Every party gets its singers and musicians before any gets a learner.
  fill_places(edit parties, changed, board)
  fill_learners(edit parties, changed, board, state, leads)
  Draft {
    way: Decision {
      parties: Map.of(changed, site => (board.stops[site].id, parties[site])),
      give_up: dropped.map(site => board.stops[site].id),
    },
    keeps_lead: board.start[lead_post].has(arrangement[lead_post][0]),
  }
}

// Gives the empty places at these sites to anyone who is left over.
fn fill_places(edit parties: List<Party>, sites: [Site], board: Board) {
  claim every state: State {
    if board.shows(state) and board.may_all_go(state, old parties) {
      board.may_all_go(state, parties)
    }
  }

  for site in sites {
    invariant every state: State {
      if board.shows(state) and board.may_all_go(state, old parties) {
        board.may_all_go(state, parties)
      }
    }

    free = board.free_for(site, parties)
    forming.fill(edit parties[site], board.stops[site].ceremony, free)
  }
}

fn fill_learners(
  edit parties: List<Party>,
  sites: [Site],
  board: Board,
  state: State,
  leads: Leads,
) {
  claim if board.shows(state) and board.may_all_go(state, old parties) {
    board.may_all_go(state, parties)
  }

  for site in sites {
    invariant if board.shows(state) and board.may_all_go(state, old parties) {
      board.may_all_go(state, parties)
    }

    var free = board.free_for(site, parties)
    if site == asking_site { free = leads.helpers_among(free) }
    forming.fill_learner(
      edit parties[site],
      board.stops[site].ceremony,
      free,
      id => state.turns_as_learner(id),
    )
  }
}
