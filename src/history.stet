// The record of what was reduced or restored, and why, in words for an operator.
import json { Json }
import ./budget { Audience, Rate }
import ./language { Language }

pub type Event = reduced | restored | crowded
pub Event is Json

// `offered` names the richest edition on offer from then on.
pub data Entry {
  at: Moment,
  audience: Audience,
  notice: Text,
  version: Int,
  event: Event,
  offered: Text,
  why: Text,
  language: Language? = none,
}

// Saving an entry twice, after a save whose outcome wasn't known, leaves one row. The last part is
// the language, or "".
pub type Key = (Moment, Text, Text, Text, Text)

pub fn Entry.key(self) -> Key {
  (@at, @audience.name, @notice, @event.name, @language else "")
}

// For a key that was saved before notices had languages.
pub fn upgrade_key(old: (Moment, Text, Text, Text)) -> Key? { (old.0, old.1, old.2, old.3, "") }

// The demand for one notice in the last `seconds`, and what the others were granted for theirs.
// `resumed_bytes` are those that count against it.
pub data Reading {
  seconds: Int,
  requests: Int,
  share: Rate,
  bytes_for_others: Int,
  resumed_bytes: Int,
}

// `edition` is the one that no longer fits, or that fits again, and `size` is its size.
pub fn Reading.explain(self, edition: Str, size: Int) -> Text {
  needed = @requests * (size + budget.header_bytes) / @seconds
  others = @bytes_for_others / @seconds
  "At {@requests.with_noun("request", "requests")} in {@seconds} s, {edition} takes "
    + "{needed.with_commas()} bytes/s. The share is {@share.with_commas()} bytes/s, "
    + "and other notices take {others.with_commas()}."
    + @explain_resumes()
}

fn Reading.explain_resumes(self) -> Text {
  if @resumed_bytes == 0 { return "" }
  " Resumes of notices at least this urgent took {@resumed_bytes.with_commas()} bytes, "
    + "or {(@resumed_bytes / @seconds).with_commas()} bytes/s."
}

// Returns none if this cause held nobody back.
pub fn explain_crowding(seconds: Int, cause: Str, lighter: Int, told_to_retry: Int) -> Text? {
  if lighter + told_to_retry == 0 { return none }
  "In {seconds} s, {cause} gave {lighter.with_commas()} a lighter edition than was on offer, "
    + "and {told_to_retry.with_commas()} a time to retry."
}
