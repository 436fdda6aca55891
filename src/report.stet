// Compares a deposit with its sources, and builds the report that a librarian reads.
part proofs/report

import ./matching { is_shared, Match, run_length, Seed, Subject }
import ./overlap { Overlap, Tally }
import ./words { Words }

// These keep a report small when a text matches in very many places. They don't affect the overlap.
pub const max_listed_passages = 1_000
pub const max_excerpt_bytes = 2_000

// One side of a passage. `start` and `end` are byte offsets of the whole passage, and `text` is
// just its beginning if it's long.
pub data Excerpt { start: Size, end: Size, text: Text }

pub data Passage { source_id: Text, words: Size, in_deposit: Excerpt, in_source: Excerpt }

// How many of the deposit's words were found in one source. `is_own` is as of the check, since the
// two may become versions of one thesis later. It's none if it was saved before there were
// versions.
pub data Share { source_id: Text, words: Size, is_own: Bool? = none }

// `shares` has the oldest source first. `passages` has other people's and then the student's own,
// each longest first, of `passage_count` in all. An earlier build's may be just longest first.
pub data Report {
  overlap: Overlap,
  shares: List<Share>,
  passages: List<Passage>,
  passage_count: Size,
}

// An earlier deposit. `is_own` says whether it counts as the same student's.
pub data Source { id: Text, is_own: Bool, words: Words }

// The excerpt runs from the first of these words to the last, and quotes the text there.
spec fn Excerpt.shows(self, words: Words, at: Int, length: Int) -> Bool {
  0 <= at < at + length <= words.count()
    and @start == words.spans[at].start
    and @end == words.spans[at + length - 1].end
    and @start + @text.size <= @end <= words.text.size
    and @text.bytes == words.text.bytes[@start..@start + @text.size]
    and (@start + @text.size == @end or @text.size > max_excerpt_bytes - 4)
}

// Both excerpts show the same words, none of which is standard wording.
pub spec fn Passage.is_real(self, subject: Subject, source: Source) -> Bool {
  @source_id == source.id and @words >= run_length and any found: Match {
    is_shared(subject, source.words, found.at, found.source_at, @words)
      and @in_deposit.shows(subject.words, found.at, @words)
      and @in_source.shows(source.words, found.source_at, @words)
  }
}

// Going by its offsets, the passage has the deposit's word at `position`.
spec fn Passage.has_word(self, words: Words, position: Int) -> Bool {
  words.spans.get(position) is some(span)
    and @in_deposit.start <= span.start
    and span.end <= @in_deposit.end
}

spec fn is_listed(passages: [Passage], words: Words, position: Int) -> Bool {
  any passage in passages { passage.has_word(words, position) }
}

// The report's totals are those of the subject. Unless it has too many passages to list, its shared
// words are just those in its passages, and each counts once.
pub spec fn Report.adds_up(self, subject: Subject) -> Bool {
  @overlap.words == subject.is_standard.count(mark => not mark)
    and @passages.size == min(@passage_count, 1_000)
    and (@passage_count > 1_000
      or @overlap.shared == range_list(0, subject.words.count())
        .count(position => is_listed(@passages, subject.words, position)))
}

// The passages before position `count` are from other people's theses, and the rest are from the
// student's own. So if `count` is how many of the former there are, none gave way to the latter.
pub spec fn has_others_first(passages: [Passage], shares: [Share], count: Int) -> Bool {
  every i, passage in passages { passage.is_from(shares, is_own: i >= count) }
}

pub spec fn Report.starts_with_others(self) -> Bool {
  @passages.first() is some(first) and first.is_from(@shares, is_own: false)
}

spec fn Passage.is_from(self, shares: [Share], is_own: Bool) -> Bool {
  any share in shares { share.source_id == @source_id and share.is_own == is_own }
}

fn Excerpt.of(words: Words, at: Size, length: Size) -> Excerpt {
  require length > 0 and at + length <= words.count()
  claim result.shows(words, at, length)

  (start, end) = (words.spans[at].start, words.spans[at + length - 1].end)
  Excerpt { start, end, text: words.text[start..end].first_bytes(max_excerpt_bytes) }
}

fn Passage.of(subject: Subject, source: Source, found: Match) -> Passage {
  proved require found.length >= run_length
  proved require is_shared(subject, source.words, found.at, found.source_at, found.length)
  claim result.is_real(subject, source)
  claim every position in 0..subject.words.count() {
    result.has_word(subject.words, position) == found.covers(position)
  }

  Passage {
    source_id: source.id,
    words: found.length,
    in_deposit: Excerpt.of(subject.words, found.at, found.length),
    in_source: Excerpt.of(source.words, found.source_at, found.length),
  }
}

// The passages from some of the sources. Of `count` in all, this keeps as many as a report could
// list, longest first.
type Group { longest: List<Passage> = [], count: Size = 0 }
  claim @longest.size == min(@count, 1_000)

// Adds one source's matches.
fn Group.add(edit self, subject: Subject, source: Source, take matches: List<Match>) {
  proved require every found in matches {
    found.length >= run_length
      and is_shared(subject, source.words, found.at, found.source_at, found.length)
  }

  claim @count == old @count + old matches.size
  claim every passage in @longest {
    (old @longest).has(passage) or passage.is_real(subject, source)
  }

  claim if @count <= 1_000 {
    every position in 0..subject.words.count() {
      is_listed(@longest, subject.words, position)
        == (is_listed(old @longest, subject.words, position)
          or any found in old matches { found.covers(position) })
    }
  }

  @count += matches.size
  keep_longest(edit matches, found => found.length)  // Don't quote what could never be listed.
  @longest.append(passages_of(subject, source, matches))
  keep_longest(edit @longest, passage => passage.words)
}

// Of two that are as long, the earlier stays ahead.
fn keep_longest<T>(edit items: List<T>, length: fn(T) -> Size) {
  items.sort_by(item => -length(item))
  items.truncate(max_listed_passages)
}

fn passages_of(subject: Subject, source: Source, matches: [Match]) -> List<Passage> {
  proved require every found in matches {
    found.length >= run_length
      and is_shared(subject, source.words, found.at, found.source_at, found.length)
  }

  claim result.size == matches.size
  claim every passage in result { passage.is_real(subject, source) }
  claim every position in 0..subject.words.count() {
    is_listed(result, subject.words, position) == any found in matches { found.covers(position) }
  }

  var passages = List<Passage>()
  for done, found in matches {
    invariant every position in 0..subject.words.count() {
      is_listed(passages, subject.words, position)
        == any earlier in matches[..done] { earlier.covers(position) }
    }

    passages.push(Passage.of(subject, source, found))
  }

  passages
}

// A comparison that's under way. It takes one source at a time, so that only one is in memory.
pub type Comparison {
  pub readonly subject: Subject,
  tally: Tally,
  shares: List<Share> = [],
  others: Group = Group {},  // the passages from other people's theses
  own: Group = Group {},     // and those from the student's own
}
  claim @tally.is_shared.size == @subject.words.count()
  // Standard wording is never counted.
  claim every position in 0..@tally.is_shared.size {
    not (@tally.is_shared[position] and @subject.is_standard[position])
  }
  claim every passage in @others.longest { passage.is_from(@shares, is_own: false) }
  claim every passage in @own.longest { passage.is_from(@shares, is_own: true) }
  claim @tally.borrowed == 0 or @others.count > 0
  // The passages have all the shared words and no others, as long as all of them are listed.
  claim if @others.count + @own.count <= 1_000 {
    every position in 0..@tally.is_shared.size {
      @tally.is_shared[position]
        == (is_listed(@others.longest, @subject.words, position)
          or is_listed(@own.longest, @subject.words, position))
    }
  }

// Every passage that the report may yet list.
pub spec fn Comparison.candidates(self) -> [Passage] { @others.longest + @own.longest }

// A report lists other people's passages first, and the student's own get the room that's left.
fn Comparison.passages_to_list(self) -> List<Passage> {
  claim result == @candidates().first_items(1_000)

  room = max_listed_passages - @others.longest.size
  @others.longest + @own.longest.first_items(room)
}

pub fn Comparison.new(take subject: Subject) -> Comparison {
  claim identical(result.subject, old subject)
  claim result.tally.shared == 0 and result.candidates().is_empty()

  Comparison { tally: Tally(subject.words.count()), subject }
}

// Add the sources from the oldest on, each with its seeds in the subject's order.
pub fn Comparison.add(edit self, source: Source, seeds: [Seed]) {
  claim identical(@subject, old @subject)
  claim every passage in @candidates() {
    (old self).candidates().has(passage) or passage.is_real(@subject, source)
  }

  // The tally gains just the words of this source's matches, and its share has each of them once.
  claim if matching.extend(@subject, source.words, seeds) returns matches {
    @others.count == old @others.count + (if source.is_own { 0 } else { matches.size })
      and @own.count == old @own.count + (if source.is_own { matches.size } else { 0 })
      and (every position in 0..@tally.is_shared.size {
        @tally.is_shared[position]
          == ((old @tally.is_shared)[position] or any found in matches { found.covers(position) })
      })
      and if matches.is_empty() {
        @shares == old @shares
      } else {
        @shares.size == old @shares.size + 1
          and (old @shares).is_prefix_of(@shares)
          and @shares.last() is some(share)
          and share.source_id == source.id
          and share.is_own == source.is_own
          and share.words == covered_count(matches, 0, @subject.words.count())
      }
  }

  matches = matching.extend(@subject, source.words, seeds)
  if matches.is_empty() { return }

  @tally.add(matches, source.is_own)
  @shares.push(Share { source_id: source.id, words: words_in(matches), is_own: source.is_own })
  edit group = if source.is_own { @own } else { @others }
  group.add(@subject, source, matches)
}

// How many of the positions in `from..until` are in any of the matches.
spec fn covered_count(matches: [Match], from: Int, until: Int) -> Int {
  range_list(from, until).count(position => matches.any(found => found.covers(position)))
}

// Counts the words in one source's matches, which are in order but may overlap.
fn words_in(matches: [Match]) -> Size {
  proved require matching.are_in_order(matches)
  claim every end: Size {
    if every found in matches { found.at + found.length <= end } {
      result == covered_count(matches, 0, end)
    }
  }

  var total: Size = 0, counted_until = 0
  for done, found in matches {
    // The matches end in order, so the one before this has reached furthest.
    invariant counted_until
      == if done == 0 { 0 } else { matches[done - 1].at + matches[done - 1].length }
    invariant total == covered_count(matches[..done], 0, counted_until)

    proof count_with_next(matches, done, counted_until)
    total += found.at + found.length - max(found.at, counted_until)
    counted_until = found.at + found.length
  }

  prove every end: Size {
    if every found in matches { found.at + found.length <= end } {
      total == covered_count(matches, 0, end)
    }
  } by {
    count_splits(matches, 0, counted_until, end)
  }

  total
}

pub fn Comparison.report(self) -> Report {
  claim result.passages == @candidates().first_items(1_000) and result.shares == @shares
  claim result.adds_up(@subject) and not result.overlap.goes_by_percent_alone
  claim result.overlap.shared == @tally.is_shared.count(mark => mark)
  claim has_others_first(result.passages, result.shares, @others.count)
  claim if result.overlap.borrowed > 0 { result.starts_with_others() }

  // Standard wording alone never causes a hold.
  claim if result.overlap.finding() is not :clear {
    any position in 0..@tally.is_shared.size {
      @tally.is_shared[position] and not @subject.is_standard[position]
    }
  }

  words = @subject.is_standard.count(mark => not mark)
  Report {
    overlap: Overlap { words, shared: @tally.shared, borrowed: @tally.borrowed },
    shares: @shares,
    passages: @passages_to_list(),
    passage_count: @others.count + @own.count,
  }
}
