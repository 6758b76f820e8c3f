// The stored data, and the rules that every change to it follows.
import server/saved_state { Tx }
import server/store
import ./records { Lineage, LineageId }

pub const elder_role = 1

pub type State { pub lineages: store.Table<LineageId, Lineage> = store.Table(max_rows: 5_000) }
pub State is store.Tables

pub const database = saved_state.Database<State>.new()

pub State is saved_state.Stored {
  keeps_members = true

  fn rules(before: State, after: State, edit tx: Tx) {
    State { lineages } = after  // A new table won't compile until it's listed here.
    is_elder = tx.role >= elder_role

    keeps_records = lineages.all_changes(before.lineages, (_, _, _) => false)
    tx.guard_rule("only the elder changes the records", is_elder or keeps_records)
  }
}
