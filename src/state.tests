// These tests break each rule in `State.rules` on purpose, since the routes never do.

const text = Edition { name: "text", tag: "2-a", media_type: "text/plain", size: 1, sha256: "" }

// Returns whether the rules allow this edit, starting from a notice whose version 2 is current, and
// whose version 1 has just been deleted.
fn is_allowed(role: Int, make_edit: fn(edit State)) -> Bool {
  var before = State {}
  before.notices.put("flood", Notice { last_drafted: 2, last_published: 2 })
  before.versions.put(("flood", 2), version_with([text]))
  before.chunks.put((text.tag, 0), Chunk { bytes: [1] })
  before.chunks.put(("1-a", 0), Chunk { bytes: [1] })
  before.discarded.put("1-a", 1)

  var after = copy before, tx = saved_state.fake_tx("sam", Moment.epoch(), role)
  make_edit(edit after)
  saved_state.run_rules(before, after, edit tx)
  tx.broken_rule is none
}

fn version_with(take editions: List<Edition>) -> Version {
  Version { title: "Leave now", urgency: :critical, editions }
}

test "only staff change notices" {
  role = each(0..=staff_role)
  expect is_allowed(role, state => state.notices.put("fire", Notice {})) == (role == staff_role)
  expect is_allowed(role, state => state.versions.remove(("flood", 2))) == (role == staff_role)
  expect is_allowed(role, state => state.chunks.remove((text.tag, 0))) == (role == staff_role)
}

test "anyone may clear away a deleted edition, but only staff may delete one or add to it" {
  role = each(0..=staff_role)
  expect is_allowed(role, state => state.sweep())
  expect is_allowed(role, state => state.discarded.put(text.tag, 1)) == (role == staff_role)
  expect is_allowed(role, state => state.chunks.put(("1-a", 1), Chunk { bytes: [1] }))
    == (role == staff_role)
}

test "sweeping removes every chunk of a deleted edition, and no other" {
  count = each(1, 255, 256, 257, 600)
  var state = State {}
  for index in 0..count { state.chunks.put(("1-a", index), Chunk { bytes: [1] }) }
  state.chunks.put((text.tag, 0), Chunk { bytes: [2] })
  state.discarded.put("1-a", count)
  for _ in 0..count.ceil_div(max_removed_chunks) { state.sweep() }
  expect state.chunks.all().keys() == [(text.tag, 0)] and state.discarded.size() == 0
}

test "a notice never goes back to an older version" {
  older = Notice { last_drafted: 2, last_published: 1 }
  expect not is_allowed(staff_role, state => state.notices.put("flood", older))
  expect not is_allowed(staff_role, state => state.notices.remove("flood"))
}

test "an edition and its bytes never change" {
  other = version_with([Edition { ..text, size: 2 }])
  expect not is_allowed(staff_role, state => state.versions.put(("flood", 2), other))
  expect not is_allowed(staff_role, state => state.chunks.put((text.tag, 0), Chunk { bytes: [2] }))
}

test "only staff issue and revoke keys" {
  role = each(0..=staff_role)
  responder = Responder { key_hash: "00", issued_by: "sam" }
  expect is_allowed(role, state => state.responders.put("medic", responder)) == (role == staff_role)
}

test "only staff change the budget" {
  role = each(0..=staff_role)
  expect is_allowed(role, state => state.budget.responder_percent = 1) == (role == staff_role)
}

test "the history keeps its newest entries, and each only once" {
  entries = List.filled_by(4, i => Entry {
    at: Moment.epoch() + i * 1s,
    audience: :public,
    notice: "flood",
    version: 1,
    event: :reduced,
    offered: "text",
    why: "",
  })

  var state = State {}
  state.record(entries[..2], 3)
  expect state.history.size() == 2
  state.record(entries[1..], 3)
  expect state.history.all().values() == entries[1..]
}
