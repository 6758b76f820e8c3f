// The stored data, and the rules that every change to it follows.
import server/saved_state { Tx }
import server/store
import ./approvals { Approvals }
import ./authority {
  is_fair_move, is_moved, keeps_its_party, learns_only_by_recognition, needs_no_decision,
}
import ./availability { Absence, AbsenceId }
import ./changes { Change }
import ./duties { keeps_others_absences, spares_the_absent }
import ./engagements { Ceremony, Engagement, EngagementId }
import ./journeys { allows_way_back, alters_departure, carries_on_or_turns_back }
import ./records { Lineage, LineageId, Patron, PatronId, Performer, PerformerId, Roster, last_rank }
import ./refusals { refusal }
import ./retries { Retries }
import ./soundness { is_sound, leaves_time }
import ./travel { Atlas, Visit, longest_journey, longest_visit }

pub const elder_role = 1

pub data EngagementIndexes {
  starts: store.Index<Moment>,
  waiting_ends: store.Index<Moment>,
  confirmed_ends: store.Index<Moment>,
  learner: store.Index<PerformerId>,
}

pub EngagementIndexes is store.Indexes<EngagementId, Engagement> {
  fn add_keys(edit self, _id: EngagementId, engagement: Engagement) {
    visit = engagement.ceremony.visit
    @starts.add(visit.starts)
    if engagement.status is :waiting { @waiting_ends.add(visit.ends) }
    if engagement.status is :confirmed(_) { @confirmed_ends.add(visit.ends) }
    if engagement.party()?.learner is some(learner) { @learner.add(learner) }
  }
}

pub type Engagements = store.Table<EngagementId, Engagement, store.InMemory, EngagementIndexes>

pub type AbsenceTable = store.Table<AbsenceId, Absence>

// When someone can be home, if the elder took them from a party that had already set out.
pub type Returns = store.Table<PerformerId, Moment>

// The ceremony from which each of a party was coming straight on when their own was moved, since
// its new times may no longer show that.
pub type Origins = store.Table<EngagementId, Map<PerformerId, Visit>>

pub type State {
  pub lineages: store.Table<LineageId, Lineage> = store.Table(max_rows: 5_000),
  pub performers: store.Table<PerformerId, Performer> = store.Table(max_rows: 200),
  pub patrons: store.Table<PatronId, Patron> = store.Table(max_rows: 5_000),
  pub atlas: Atlas = Atlas {},
  pub engagements: Engagements = store.Table(),
  pub absences: AbsenceTable = store.Table(max_rows: 5_000),
  pub back_home: Returns = store.Table(),
  pub came_from: Origins = store.Table(),
  pub retries: Retries = store.Table(),
  pub approvals: Approvals = Approvals(),

  // Goes up with each change that could make a proposal out of date.
  pub revision: Int = 0,

  // False until `retries.run` has added those that an earlier release didn't save.
  pub has_every_retry: Bool = false,
}

pub State is store.Tables

pub const database = saved_state.Database<State>.new()

pub fn State.roster(self) -> Roster { @performers.all().to_map() }

// This counts turns that are still to come too.
pub fn State.turns_as_learner(self, id: PerformerId) -> Int {
  @engagements.count_by(it => it.learner, id)
}

// A lower number comes first. A host who isn't a patron comes after every patron. Equals get the
// same number, and the order of entry is left to the caller.
pub fn State.precedence(self, ceremony: Ceremony) -> Int {
  id = ceremony.patron else return last_rank + 1
  @patrons.read(id, patron => patron.rank)
    else panic("a ceremony's patron is recorded, and never removed")
}

pub fn State.engagement(self, id: EngagementId) -> Engagement {
  @engagements.get(id) else fail refusal(:unknown_engagement, [id])
}

pub fn State.count_upcoming(self, now: Moment) -> Int {
  @engagements.all_by(it => it.waiting_ends).after(now).count()
    + @engagements.all_by(it => it.confirmed_ends).after(now).count()
}

// In order of precedence, and then in the order that they were entered.
pub fn State.waiting_after(self, now: Moment) -> List<(EngagementId, Engagement)> {
  claim every (id, engagement) in result {
    @engagements.row(id) is some(row)
      and identical(row, engagement)
      and row.status is :waiting
      and row.ceremony.visit.ends > now
  }

  claim every id: EngagementId {
    if @engagements.row(id) is some(row)
        and row.status is :waiting
        and row.ceremony.visit.ends > now {
      result.has((id, row))
    }
  }

  @engagements
    .all_by(it => it.waiting_ends)
    .after(now)
    .to_list()
    .sorted_by(((id, engagement)) => (@precedence(engagement.ceremony), id[..]))
}

pub fn State.confirmed_after(self, now: Moment) -> List<(EngagementId, Engagement)> {
  claim every (id, engagement) in result {
    @engagements.row(id) is some(row)
      and identical(row, engagement)
      and row.status is :confirmed(_)
      and row.ceremony.visit.ends > now
  }

  claim every id: EngagementId {
    if @engagements.row(id) is some(row)
        and row.status is :confirmed(_)
        and row.ceremony.visit.ends > now {
      result.has((id, row))
    }
  }

  @engagements.all_by(it => it.confirmed_ends).after(now).to_list()
}

// Returns every confirmed engagement that clashes with the visit, and some that don't.
pub fn State.confirmed_near(self, visit: Visit) -> List<(EngagementId, Engagement)> {
  claim every (id, engagement) in result {
    @engagements.row(id) is some(row) and identical(row, engagement)
  }

  claim every id: EngagementId {
    if @engagements.row(id) is some(other) and other.status is :confirmed(_) {
      leaves_time(@atlas, visit, other.ceremony.visit)
        or leaves_time(@atlas, other.ceremony.visit, visit)
        or result.has((id, other))
    }
  }

  earliest = visit.starts - longest_journey
  latest = visit.ends + longest_journey + longest_visit
  prove every other: Visit {
    earliest <= other.ends <= latest
      or leaves_time(@atlas, visit, other)
      or leaves_time(@atlas, other, visit)
  }

  @engagements.all_by(it => it.confirmed_ends).from(earliest).through(latest).to_list()
}

pub State is saved_state.Stored {
  keeps_members = true

  fn add_to_change(before: State, edit after: State, edit _tx: Tx) {
    // A party is the same in whatever order it lists its reciters.
    is_same = changes.has_same_records(before, after)
      and after.atlas.places.all_changes(before.atlas.places, (_, _, _) => false)
      and after.atlas.roads.all_changes(before.atlas.roads, (_, _, _) => false)
      and after.absences.all_changes(before.absences, (_, _, _) => false)
      and after.engagements.all_changes(before.engagements, (_, was, now) => was == now)
    if not is_same { after.revision += 1 }
  }

  fn rules(before: State, after: State, edit tx: Tx) {
    // A new table won't compile until it's listed here.
    State {
      lineages: _,
      performers: _,
      patrons: _,
      atlas: _,
      engagements: _,
      absences: _,
      back_home: _,
      came_from: _,
      retries: _,
      approvals: _,
      revision: _,
      has_every_retry: _,
    } = after

    is_elder = tx.role >= elder_role
    change = Change { before, after, user_id: tx.user_id, is_by_elder: is_elder, time: tx.now }

    records_rule = tx.keeps_rule("only the elder changes the records", change.respects_records())
    proved require records_rule

    details_rule = tx.keeps_rule(
      "an invitation is never removed, and only its times change",
      change.keeps_details(),
    )
    proved require details_rule

    moves_rule =
      tx.keeps_rule("only the elder moves a ceremony, and its party stays", change.moves_fairly())
    proved require moves_rule

    lineages_rule = tx.keeps_rule(
      "a new invitation requires all of its patron's lineages",
      change.has_all_lineages(),
    )
    proved require lineages_rule

    parties_rule =
      tx.keeps_rule("only the elder changes a confirmed engagement", change.respects_parties())
    proved require parties_rule

    signature_rule = tx.keeps_rule(
      "a confirmed engagement ends only with the elder's signature",
      change.is_signed(),
    )
    proved require signature_rule

    returns_rule = tx.keeps_rule("nobody's journey home is cut short", change.keeps_returns())
    proved require returns_rule

    // These are about the whole diary, so they're proved and never run.
    if not tx.skips_proof {
      proved require if is_sound(before, tx.now) { is_sound(after, tx.now) }

      // The elder's role isn't enough, since most of the elder's requests book invitations too.
      proved require every id: EngagementId {
        needs_no_decision(before, after, id, tx.now)
          or (is_elder and after.approvals.count(id) > before.approvals.count(id))
          or (is_moved(before, after, id) and keeps_its_party(before, after, id))
      }

      proved require every id: EngagementId {
        if is_moved(before, after, id) {
          is_fair_move(before, after, id, tx.now)
            and carries_on_or_turns_back(before, after, id, tx.now)
        }
      }

      proved require every id: EngagementId { spares_the_absent(before, after, id) }
      proved require every id: AbsenceId { keeps_others_absences(before, after, id) }
      proved require every id: PerformerId { learns_only_by_recognition(before, after, id) }
      proved require every id: EngagementId { allows_way_back(before, after, id, tx.now) }
      proved require every id: EngagementId {
        is_elder or not alters_departure(before, after, id, tx.now)
      }
    }
  }
}
