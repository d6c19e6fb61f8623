// The stored data, and the rules that every change to it follows.
import server/saved_state { Tx }
import server/store
import ./catalog { Version }

pub const staff_role = 2

pub const chunk_bytes = 16_384
pub data Chunk { bytes: List<u8> }

pub type State {
  // The key is the notice's name and the version's number.
  pub versions: store.Table<(Text, Int), Version> = store.Table(),
  // The editions' bytes, by tag and position. They're rows and not uploaded files, so that a
  // download can read them a little at a time, at the pace that the budget allows.
  pub chunks: store.Table<(Text, Int), Chunk, store.OnDisk> = store.Table(),
}

pub State is store.Tables

pub const database = saved_state.Database<State>.new()

pub State is saved_state.Stored {
  fn rules(before: State, after: State, edit tx: Tx) {
    State { versions, chunks } = after

    by_staff = versions.all_changes(before.versions, (_, _, _) => tx.role >= staff_role)
    tx.guard_rule("only staff change notices", by_staff)

    keeps_editions = versions.all_changes(before.versions, (_, was, now) => {
      if was is some(earlier) and now is some(later) {
        earlier.editions.all(edition => later.editions.has(edition))
      } else {
        true
      }
    })

    tx.guard_rule("a version's editions are never replaced", keeps_editions)

    keeps_bytes = chunks.all_changes(before.chunks, (_, was, now) => was is none or now is none)
    tx.guard_rule("an edition's bytes are never rewritten", keeps_bytes)
  }
}
