// What staff publish. A notice has numbered versions, and each version has its own editions.
import json { Json }

const name_letters = ascii_set("abcdefghijklmnopqrstuvwxyz0123456789-_.")

// The name of a notice, an edition or a responder. It's safe in a path and in a header.
pub type Name = Text where is_name(it), "must be 1 to 80 of a-z, 0-9, '-', '_' and '.'"

fn is_name(text: Str) -> Bool {
  1 <= text.size <= 80 and text.bytes.all(byte => name_letters.has(byte))
}

pub type Title = Text where 1 <= it.char_count() <= 200

pub type Urgency = routine | important | critical
pub Urgency is Json

pub data Version { title: Title, urgency: Urgency }
