// Tries the waiting invitations again when a patron's ceremony that held others up has ended.
//
// Each time that `book_waiting` runs, it passes `schedule` the engagements that still hold others
// up, whether they're waiting or confirmed. When the first of those ends, the job in `run` calls
// `book_waiting` again, which books what it can and schedules the rest.
import server/jobs
import server/rules
import server/saved_state { Tx }
import server/store
import ./booking
import ./engagements { EngagementId }
import ./state { State, database }

pub data RetryIndexes { due: store.Due }

pub RetryIndexes is store.Indexes<EngagementId, Moment> {
  fn add_keys(edit self, _id: EngagementId, ends: Moment) { @due.add(ends) }
}

// The end of each engagement that holds others up. It's saved, so that a try which falls due while
// the server is stopped is made when it starts.
pub type Retries = store.Table<EngagementId, Moment, store.InMemory, RetryIndexes>

// Leaves just these retries.
pub fn schedule(edit retries: Retries, ends: Map<EngagementId, Moment>) {
  for id in retries.all().keys() {
    if not ends.has(id) { retries.remove(id) }
  }

  for id, time in ends {
    if retries.get(id) != time { retries.put(id, time) }
  }
}

// Runs until the server stops.
pub fn run() {
  if not database.state().has_every_retry {
    database.change(rules.no_caller(), (state, _) => add_missing(edit state))
  }

  jobs.when_due(database, it => it.retries.times(by => by.due), try_again)
}

// One try serves for all that have ended by now, since they no longer hold anything up.
fn try_again(edit state: State, edit tx: Tx, _id: Str) { booking.book_waiting(edit state, tx.now) }

// Earlier releases saved no retry for a waiting invitation. One too many does no harm, since a try
// that books nothing isn't a change.
fn add_missing(edit state: State) {
  for (id, engagement) in state.engagements.all_by(it => it.waiting_ends).to_list() {
    ceremony = engagement.ceremony
    if ceremony.patron is not none { state.retries.put(id, ceremony.visit.ends) }
  }

  state.has_every_retry = true
}
