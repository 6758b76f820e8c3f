// What `State.rules` asks of a change as the server runs. Each test reads only the rows that
// differ.
import ./engagements { Ceremony, Engagement }
import ./state { State }

pub data Change {
  before: read State,
  after: read State,
  user_id: Text,
  is_by_elder: Bool,
  time: Moment,
}

pub fn Change.respects_records(self) -> Bool { @is_by_elder or has_same_records(@before, @after) }

pub fn has_same_records(before: State, after: State) -> Bool {
  after.lineages.all_changes(before.lineages, (_, _, _) => false)
    and after.performers.all_changes(before.performers, (_, _, _) => false)
    and after.patrons.all_changes(before.patrons, (_, _, _) => false)
}

pub fn Change.keeps_details(self) -> Bool {
  @after.engagements.all_changes(@before.engagements, (_, was, now) => {
    was is not some(entered) or (now is some(kept) and has_same_details(entered, kept))
  })
}

// They differ at most in their times and in what became of them.
fn has_same_details(was: Engagement, now: Engagement) -> Bool {
  now.ceremony.visit.place == was.ceremony.visit.place
    and now.ceremony == Ceremony { ..was.ceremony, visit: now.ceremony.visit }
}

pub fn Change.moves_fairly(self) -> Bool {
  @after.engagements.all_changes(@before.engagements, (_, was, now) => {
    was is none
      or was?.ceremony.visit == now?.ceremony.visit
      or (@is_by_elder and (was?.status is some(:waiting) or was?.status == now?.status))
  })
}

pub fn Change.has_all_lineages(self) -> Bool {
  @after.engagements.all_changes(@before.engagements, (_, was, now) => {
    was is not none or (now is some(entered) and has_patrons_lineages(@after, entered.ceremony))
  })
}

fn has_patrons_lineages(state: State, ceremony: Ceremony) -> Bool {
  id = ceremony.patron else return true
  patron = state.patrons.get(id) else return false
  patron.lineages.all(lineage => ceremony.lineages.has(lineage))
}

pub fn Change.respects_parties(self) -> Bool {
  @is_by_elder
    or @after.engagements.all_old_rows(@before.engagements, was => was.status is not :confirmed(_))
}

pub fn Change.is_signed(self) -> Bool {
  @after.engagements.all_changes(@before.engagements, (_, was, now) => {
    match (was?.status, now?.status) {
      (some(:confirmed(_)), some(:confirmed(_))) => true
      (some(:confirmed(_)), some(:given_up(signature))) => signature.by == @user_id
      (some(:confirmed(_)), _) => false
      else => true
    }
  })
}

// A time at which someone is home may be put later, or removed once it has passed.
pub fn Change.keeps_returns(self) -> Bool {
  @after.back_home.all_changes(@before.back_home, (_, was, now) => {
    was is not some(home) or home <= (now else @time)
  })
}
