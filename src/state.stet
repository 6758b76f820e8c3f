// The stored data, and the rules that every change to it follows.
import server/saved_state { Tx }
import server/store
import ./records { Lineage, LineageId, Patron, PatronId, Performer, PerformerId }
import ./travel { Atlas }

pub const elder_role = 1

pub type State {
  pub lineages: store.Table<LineageId, Lineage> = store.Table(max_rows: 5_000),
  pub performers: store.Table<PerformerId, Performer> = store.Table(max_rows: 200),
  pub patrons: store.Table<PatronId, Patron> = store.Table(max_rows: 5_000),
  pub atlas: Atlas = Atlas {},
}

pub State is store.Tables

pub const database = saved_state.Database<State>.new()

pub State is saved_state.Stored {
  keeps_members = true

  fn rules(before: State, after: State, edit tx: Tx) {
    // A new table won't compile until it's listed here.
    State { lineages, performers, patrons, atlas: _ } = after
    is_elder = tx.role >= elder_role

    keeps_records = lineages.all_changes(before.lineages, (_, _, _) => false)
      and performers.all_changes(before.performers, (_, _, _) => false)
      and patrons.all_changes(before.patrons, (_, _, _) => false)
    tx.guard_rule("only the elder changes the records", is_elder or keeps_records)
  }
}
