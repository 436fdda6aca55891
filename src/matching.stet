// Extends runs of words that two texts may share into whole matches. Positions here count words.
import ./words { Words }

// The fewest words in a row that count as a match, and so the length of the runs that are indexed.
// The stored index has to be rebuilt if this changes.
pub const run_length = 8

// The text that's being checked, with a mark on each word that's standard wording.
pub type Subject { pub readonly words: Words, pub readonly is_standard: List<Bool> }
  claim @is_standard.size == @words.count()

pub fn Subject.new(take words: Words, take is_standard: List<Bool>) -> Subject {
  require is_standard.size == words.count()

  Subject { words, is_standard }
}

// A hint that the run at `at` in the subject is also at `source_at` in a source. It comes from a
// hash, so it may be wrong.
pub data Seed { at: Size, source_at: Size }

// `length` words of the subject, from `at`, that the source has from `source_at`.
pub data Match { at: Size, source_at: Size, length: Size }

pub spec fn Match.covers(self, position: Int) -> Bool { @at <= position < @at + @length }

pub spec fn Match.has_run_at(self, at: Int) -> Bool {
  @at <= at and at + run_length <= @at + @length
}

// Both texts have the same `length` words at these positions, and none is standard wording.
pub spec fn is_shared(
  subject: Subject,
  source: Words,
  at: Int,
  source_at: Int,
  length: Int,
) -> Bool {
  0 <= at
    and 0 <= source_at
    and at + length <= subject.words.count()
    and source_at + length <= source.count()
    and every position in at..at + length {
      not subject.is_standard[position]
        and subject.words.word(position) == source.word(position - at + source_at)
    }
}

// Each match starts no earlier than the one before it, and ends later.
pub spec fn are_in_order(matches: [Match]) -> Bool {
  every j in 0..matches.size {
    every i in 0..j {
      matches[i].at <= matches[j].at
        and matches[i].at + matches[i].length < matches[j].at + matches[j].length
    }
  }
}

fn agree(subject: Subject, source: Words, at: Size, source_at: Size) -> Bool {
  at < subject.words.count()
    and source_at < source.count()
    and not subject.is_standard[at]
    and subject.words.word(at) == source.word(source_at)
}

// Returns the matches that the seeds lead to, in the subject's order. Two of them share some words
// if the source has them in two places, but never a whole run, so the work is linear in the text
// however much it repeats itself.
pub fn extend(subject: Subject, source: Words, seeds: [Seed]) -> List<Match> {
  require every i in 1..seeds.size { seeds[i - 1].at <= seeds[i].at }

  // Every match is real, whatever the seeds say.
  claim every found in result {
    found.length >= run_length
      and is_shared(subject, source, found.at, found.source_at, found.length)
  }

  // No word of a true seed is missed.
  claim every seed in seeds {
    if is_shared(subject, source, seed.at, seed.source_at, run_length) {
      any found in result { found.has_run_at(seed.at) }
    }
  }

  claim are_in_order(result)

  var matches = List<Match>(), matched_until = 0
  for done, seed in seeds {
    invariant every earlier in matches { earlier.at + earlier.length <= matched_until }
    invariant matched_until == 0
      or done > 0
        and matches.last() is some(last)
        and last.at <= seeds[done - 1].at
        and last.at + last.length == matched_until

    if seed.at + run_length <= matched_until { continue }
    found = grow(subject, source, seed, matched_until) else continue
    matched_until = found.at + found.length
    matches.push(found)
  }

  matches
}

// Grows a seed forward as far as the texts agree, and backward too, but not past `earliest`.
// Returns none if the seed is wrong.
fn grow(subject: Subject, source: Words, seed: Seed, earliest: Int) -> Match? {
  claim (result is not none) == is_shared(subject, source, seed.at, seed.source_at, run_length)
  claim if result is some(found) {
    found.has_run_at(seed.at)
      and found.at >= min(seed.at, earliest)
      and is_shared(subject, source, found.at, found.source_at, found.length)
  }

  var at = seed.at, source_at = seed.source_at, length: Size = 0
  while agree(subject, source, at + length, source_at + length) { length += 1 }
  if length < run_length { return none }

  while at > max(earliest, 0) and source_at > 0 and agree(subject, source, at - 1, source_at - 1) {
    at -= 1
    source_at -= 1
    length += 1
  }

  Match { at, source_at, length }
}
