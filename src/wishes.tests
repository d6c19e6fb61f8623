fn listed(query: Str, accept_language: Str) -> Text { read(query, accept_language).join(" ") }

test listed {
  "", ""                                         => ""
  "", "es-MX,en;q=0.8"                           => "es-mx en"
  "", "fr, en;q=0.5, ES;q=0.9"                   => "fr es en"
  "", "vi;q=0.5, ko ; Q=0.50,\tes;q=0.501"       => "es vi ko"
  "", "vi;q=1.000, es, ko;q=1., fr;q=0.001"      => "vi es ko fr"
  "", "es;q=0, *, vi;q=0.000, *;q=0.5"           => ""
  "", ";;, e_s, es;q=high,, en"                  => "en"
  "", "a;q=1.001, b;q=2, c;q=-1, d;q=.5, e;q="   => ""
  "", "a;q=0.1234, b;q=+.1, c;q=0.-1, d;q=01"    => ""
  "", "a;, b;level=1, c;q=1;q=1, d;q = 1, e;q=é" => ""
  "lang=EN", "es"                                => "en es"
  "a=1&lang=zh%2DHant&language=fr&lang=vi", "es" => "zh-hant vi es"
  "lang=!&lang=%zz&lang=%ff&lang&lang=a,b", "es" => "es"
}

test "bytes that aren't text spoil only their own wish" (junk: List<u8>) {
  expect read("", concat(["es, ", junk, ", vi;q=0.001"])).first() == "es"
  expect read("", concat([junk, ",vi"])).has("vi")
}

// Some of these parts begin with others, so that comparing letters in place of parts would show.
type Part = a | ab | b
type Parts = List<Part> where 1 <= it.size <= 3
type Tags = List<Parts> where it.size <= 6

fn tag_of(parts: [Part]) -> Language { parts.map(part => part.name).join("-") }

// Tries each wish in turn, and each of its beginnings from the longest down.
fn plain_match(wishes: [Parts], languages: [Parts]) -> Language? {
  for wish in wishes {
    for size in reverse 1..=wish.size {
      alike = languages.filter(parts => parts.first_items(size) == wish[..size])
      if alike.map(parts => tag_of(parts)).min() is some(first) { return first }
    }
  }

  none
}

test "the match is the one that a plain search finds" (wishes: Tags, languages: Tags) {
  expect best_match(wishes.map(parts => tag_of(parts)), languages.map(parts => tag_of(parts)))
    == plain_match(wishes, languages)
}

// The last two only begin like the ones that are Traditional.
type Variant = hans | hant | cn | hk | mo | sg | tw | hantx | twx
data Chinese { is_zh: Bool, variants: List<Variant> } where variants.size <= 2
type ChineseTags = List<Chinese> where it.size <= 6

fn Chinese.parts(self) -> List<Text> {
  [if @is_zh { "zh" } else { "yue" }] + @variants.map(variant => "{variant.name}")
}

fn Chinese.tag(self) -> Language { @parts().join("-") }

fn Chinese.is_traditional(self) -> Bool {
  @is_zh and @variants.first() is some(:hant | :tw | :hk | :mo)
}

fn plain_chinese_match(wish: Chinese, languages: [Chinese]) -> Language? {
  for size in reverse 1..=wish.parts().size {
    tied = languages.filter(each => each.parts().first_items(size) == wish.parts()[..size])
    same_script = tied.filter(each => wish.is_traditional() and each.is_traditional())
    first = same_script.map(each => each.tag()).min() else tied.map(each => each.tag()).min()
    if first is not none { return first }
  }

  none
}

test "a Traditional wish gets a Traditional language if one ties, and no other wish is steered" (
  wish: Chinese,
  languages: ChineseTags,
) {
  expect best_match([wish.tag()], languages.map(each => each.tag()))
    == plain_chinese_match(wish, languages)
}
