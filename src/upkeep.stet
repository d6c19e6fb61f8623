// The background work, which follows demand and frees deleted editions. Reviewing and saving are
// separate tasks, so that a review never waits for the disk.
import shared_state
import tasks
import server/http
import server/rules
import ./demand { Traffic }
import ./state { database }

const max_history = 100_000

pub fn add_tasks(edit router: http.Router<Text>) {
  router.background(review_each_second)
  router.background(save_each_second)
  router.background(sweep_deleted_editions)
}

fn review_each_second() {
  while tasks.sleep(1s) is :woke {
    (state, now) = (database.state(), Clock.now())
    shared_state.change(Traffic, (traffic, _) => traffic.review(state, now))
  }
}

// If a save fails, the server logs that and starts this again, and the entries are still there.
fn save_each_second() {
  while tasks.sleep(1s) is :woke {
    (entries, ceilings) =
      shared_state.read(Traffic, traffic => (traffic.unsaved_entries(), traffic.ceilings_to_save()))
    if entries.is_empty() and database.state().has_ceilings(ceilings) { continue }
    database.change(rules.no_caller(), (state, _) => {
      state.record(entries, max_history)
      state.ceilings.clear()
      for (key, row) in ceilings { state.ceilings.put(key, row) }
    })

    shared_state.change(Traffic, (traffic, _) => traffic.mark_saved(entries.size))
  }
}

// The short pause lets staff's changes in between.
fn sweep_deleted_editions() {
  while tasks.sleep(if database.state().discarded.size() == 0 { 1s } else { 20ms }) is :woke {
    if database.state().discarded.size() == 0 { continue }
    database.change(rules.no_caller(), (state, tx) => {
      tx.allow_when_full()
      state.sweep()
    })
  }
}
