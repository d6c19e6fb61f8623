// Language tags, such as "es" and "zh-hant".

// A tag in either case, as it was sent.
pub type Tag = Text
  where is_tag(it),
    "must be up to 35 characters, in parts of 1 to 8 letters or digits joined by '-'"

// A tag in lower case, as it's saved, compared and shown. It's safe in a header.
pub type Language = Text where is_tag(it) and it == it.lower_ascii()

fn is_tag(text: Str) -> Bool {
  text.size <= 35 and text.split('-').all(part => {
    1 <= part.size <= 8 and part.bytes.all(byte => byte.is_letter() or byte.is_digit())
  })
}

// Returns none if the text isn't a tag.
pub fn parse(text: Str) -> Language? { Language.of(text.lower_ascii()) }

test parse {
  "es"                                   => "es"
  "zh-Hant-TW"                           => "zh-hant-tw"
  "419"                                  => "419"
  "abcdefgh-abcdefgh-abcdefgh-abcdefgh"  => "abcdefgh-abcdefgh-abcdefgh-abcdefgh"
  "abcdefgh-abcdefgh-abcdefgh-abcdefg-h" => none
  "abcdefghi"                            => none
  ""                                     => none
  "es-"                                  => none
  "-es"                                  => none
  "es--mx"                               => none
  "e_s"                                  => none
  "en, es"                               => none
  "es "                                  => none
  "é"                                    => none
  "*"                                    => none
}
