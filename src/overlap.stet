// Counts the words that a deposit shares with the holdings, and says what that amounts to.
import bytes { Bytes }
import ./matching { Match }

// `words` is how many words a deposit has, apart from standard wording. `shared` of them are in
// earlier deposits, and `borrowed` of those appeared first in someone else's.
pub data Overlap { words: Size, shared: Size, borrowed: Size, goes_by_percent_alone: Bool = false }
  where borrowed <= shared <= words

// This was saved when only a percentage could be heavy. It keeps the finding that it had.
data OverlapV1 { words: Size, shared: Size, borrowed: Size } where borrowed <= shared <= words
pub OverlapV1 is Bytes

pub Overlap is Bytes {
  version = 2
  fn upgrade(take old: OverlapV1) -> Overlap {
    OverlapV1 { words, shared, borrowed } = old
    Overlap { words, shared, borrowed, goes_by_percent_alone: true }
  }
}

pub type Finding = clear | likely_resubmission | shared_passages

const heavy_percent = 15
const heavy_words = 3_000

spec fn Overlap.is_light(self, part: Int) -> Bool {
  part == 0 or (part * 100 < @words * 15 and (part < 3_000 or @goes_by_percent_alone))
}

pub fn Overlap.finding(self) -> Finding {
  claim (result is :clear) == @is_light(@shared)

  // Sending a borrowed chapter twice doesn't pass it off as a resubmission.
  claim if result is :likely_resubmission { @is_light(@borrowed) and @shared * 2 >= @words }

  // A student who sends only what they've sent before isn't suspected of borrowing.
  claim if @words > 0 and @shared == @words and @borrowed == 0 { result is :likely_resubmission }

  if not @is_heavy(@shared) { return :clear }
  is_mostly_their_own = (@shared - @borrowed) * 2 >= @words
  if is_mostly_their_own and not @is_heavy(@borrowed) {
    :likely_resubmission
  } else {
    :shared_passages
  }
}

fn Overlap.is_heavy(self, part: Size) -> Bool {
  (part > 0 and part * 100 >= @words * heavy_percent)
    or (part >= heavy_words and not @goes_by_percent_alone)
}

// Which of a deposit's words have been matched so far.
pub type Tally {
  pub readonly is_shared: List<Bool>,
  pub readonly shared: Size,
  pub readonly borrowed: Size,
}
  // Each word counts once.
  claim @shared == @is_shared.count(mark => mark)
  claim @borrowed <= @shared

pub fn Tally.new(word_count: Size) -> Tally {
  claim result.is_shared.size == word_count and result.shared == 0

  Tally { is_shared: List.filled(word_count, false), shared: 0, borrowed: 0 }
}

// Counts one source's matches. A word is credited to the first source that has it, so add the
// sources from the oldest on.
pub fn Tally.add(edit self, matches: [Match], is_own_source: Bool) {
  require every found in matches { found.at + found.length <= @is_shared.size }
  claim @is_shared.size == old @is_shared.size
  claim every position in 0..@is_shared.size {
    @is_shared[position]
      == ((old @is_shared)[position] or any found in matches { found.covers(position) })
  }

  claim @borrowed - old @borrowed == if is_own_source { 0 } else { @shared - old @shared }

  for found in matches {
    for position in found.at..found.at + found.length {
      if @is_shared[position] { continue }
      @is_shared[position] = true
      @shared += 1
      if not is_own_source { @borrowed += 1 }
    }
  }
}
