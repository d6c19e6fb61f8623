// The largest edition of a notice that an audience is offered. It drops at once, and rises slowly.
import ./catalog { Edition, EditionSize, Version }
import ./language { Language }
import ./plan { Sizes }

// How many seconds in a row there must be room before each step up.
pub const calm_needed = 15
pub type CalmSeconds = Int where 0 <= it < calm_needed

// It's in bytes, and doesn't name an edition, so that it carries over to the notice's next version.
pub data Ceiling { max_bytes: EditionSize? = none, calm_seconds: CalmSeconds = 0 }

pub fn Ceiling.allows(self, size: Int) -> Bool { @max_bytes is not some(most) or size <= most }

// Returns the size of the richest edition under the ceiling, or else of the lightest.
pub fn Ceiling.offer(self, sizes: Sizes) -> EditionSize {
  claim sizes.has(result) and (@allows(result) or result == sizes[0])
  claim every size in sizes {
    if @allows(size) { size <= result }
  }

  sizes.last_where(size => @allows(size)) else sizes[0]
}

pub fn Ceiling.edition_of(self, version: Version) -> Edition {
  size = @offer(version.sizes())
  version.editions.first_where(each => each.size == size) else panic("no such size")
}

spec fn has_room_to_rise(ceiling: Ceiling, sizes: Sizes, room: Int) -> Bool {
  any size in sizes { ceiling.offer(sizes) < size <= room }
}

// Returns the ceiling after one more second. `affordable` is the edition that fits the share, and
// `comfortable` is the one that fits with room to spare. The gap between the two stops a steady
// demand from flipping between editions.
pub fn Ceiling.next(
  self,
  sizes: Sizes,
  affordable: EditionSize,
  comfortable: EditionSize,
) -> Ceiling {
  require sizes.has(affordable)

  // It never offers more than fits, nor drops further than it has to.
  claim min(@offer(sizes), affordable) <= result.offer(sizes) <= affordable

  // It rises only after a full calm spell, and never skips an edition.
  claim if result.offer(sizes) > @offer(sizes) {
    @calm_seconds == calm_needed - 1
      and result.calm_seconds == 0
      and result.offer(sizes) <= comfortable
  }

  claim not sizes.any(size => @offer(sizes) < size < result.offer(sizes))
  claim result.calm_seconds == 0 or result.calm_seconds == @calm_seconds + 1
  claim if result.calm_seconds > 0 {
    every size in sizes { size <= @offer(sizes) } or min(affordable, comfortable) > @offer(sizes)
  }

  // While there's room for the next edition, each second counts, and the last brings that edition.
  claim if has_room_to_rise(self, sizes, min(affordable, comfortable)) {
    if @calm_seconds < calm_needed - 1 {
      result == Ceiling { ..self, calm_seconds: @calm_seconds + 1 }
    } else {
      result.offer(sizes) > @offer(sizes)
    }
  }

  offered = @offer(sizes)
  if affordable < offered { return Ceiling { max_bytes: affordable } }
  if @max_bytes is none { return Ceiling {} }

  // A new version may be under the ceiling already, and then the step only lifts it.
  step = sizes.first_where(size => size > offered) else offered
  if step > min(affordable, comfortable) { return Ceiling { ..self, calm_seconds: 0 } }
  if @calm_seconds + 1 < calm_needed { return Ceiling { ..self, calm_seconds: @calm_seconds + 1 } }
  if step == sizes.last() { Ceiling {} } else { Ceiling { max_bytes: step } }
}

// One audience's ceilings for a notice. Each of its languages is here, even if it has no ceiling,
// so one that isn't here is new.
pub data Ceilings { by_language: Map<Language?, Ceiling> = Map() }

// A new language starts under the lowest, so a translation that arrives in a surge sends no maps.
pub fn Ceilings.of(self, language: Language?) -> Ceiling {
  @by_language.get(language) else Ceiling { max_bytes: @lowest() }
}

// Returns none if no language has a ceiling.
pub fn Ceilings.lowest(self) -> EditionSize? {
  @by_language.filter_map((_, ceiling) => ceiling.max_bytes).min()
}

// Returns the ceilings once the notice has just these languages.
pub fn Ceilings.carried_to(self, languages: [Language?]) -> Ceilings {
  // A language that stays keeps its own ceiling.
  claim every language in languages {
    if @by_language.get(language) is some(own) { result.of(language) == own }
  }

  // A new one is allowed just the sizes that all of the earlier ones were, and has its full wait.
  claim every language in languages {
    @by_language.has(language)
      or (result.of(language).calm_seconds == 0 and every size: EditionSize {
        result.of(language).allows(size)
          == every _, earlier in @by_language { earlier.allows(size) }
      })
  }

  Ceilings { by_language: Map.of(languages, language => (language, @of(language))) }
}

// The rest only states the rules, and the server doesn't call it.

// What one second's plan has for a notice.
pub data Review { affordable: EditionSize, comfortable: EditionSize }

// After 15 seconds in a row with room for the edition of size `wanted`, more is on offer than
// before.
pub fn rises_when_there_is_room(
  start: Ceiling,
  sizes: Sizes,
  wanted: EditionSize,
  reviews: [Review],
) -> Bool {
  require sizes.has(wanted), wanted > start.offer(sizes), reviews.size >= calm_needed
  require reviews.all(
    each => sizes.has(each.affordable) and min(each.affordable, each.comfortable) >= wanted
  )
  claim result

  var ceiling = start
  for at, review in reviews {
    invariant ceiling.offer(sizes) > start.offer(sizes)
      or (ceiling.offer(sizes) == start.offer(sizes) and ceiling.calm_seconds >= at)

    ceiling = ceiling.next(sizes, review.affordable, review.comfortable)
  }

  ceiling.offer(sizes) > start.offer(sizes)
}
