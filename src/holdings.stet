// Indexes the runs of words in submitted theses, and compares one with those that came before it.
import xxh
import ./deposit { Deposit }
import ./matching { run_length, Seed, Subject }
import ./report { Comparison, Passage, Report, Source }
import ./standard { StandardWording }
import ./state { State }
import ./words { Words }

// A common phrase may be in thousands of theses, so each run is followed only to the oldest few.
// The overlap doesn't depend on this, since a word counts once, for its oldest source.
const max_sources_per_run = 5

// The run of words that starts at a position.
pub data Run { hash: u64, at: Size }

// Returns a text's runs, in the order of their hashes, which is how the index is laid out. Runs
// with the same hash are in the text's order. The hashes are stored, so don't change how they're
// made.
fn runs_in(words: Words) -> List<Run> {
  claim every at in 0..words.count() - 7 {
    any run in result { run.at == at }
  }

  var word_hashes = List<u8>(), runs = List<Run>()
  for position in 0..words.count() { word_hashes.put_le64(xxh.xxh64(words.word(position))) }
  for at in 0..=words.count() - run_length {
    runs.push(Run { hash: xxh.xxh64(word_hashes[at * 8..(at + run_length) * 8]), at })
  }

  runs.sort_by(run => run.hash)
  runs
}

// Returns the first place of each distinct run in a submission. Standard wording is included,
// because a librarian may withdraw a declaration later.
pub fn runs_to_index(state: State, number: Int) -> List<Run> {
  distinct_runs(stored_words(state, numbered(state, number).0))
}

fn distinct_runs(words: Words) -> List<Run> {
  claim if runs_in(words) returns all {
    every run in all {
      any kept in result { kept.hash == run.hash }
    }
  }

  var runs = runs_in(words)
  runs.dedup_by(run => run.hash)
  runs
}

// It's safe to add the same runs again.
pub fn index(edit state: State, number: Int, runs: [Run]) {
  claim every run in runs { state.runs.row((run.hash, number)) is not none }

  for run in runs { state.runs.put((run.hash, number), run.at) }
}

// The subject is this deposit's stored text, with marks on just the stored declarations' wording.
spec fn is_subject(state: State, id: Str, subject: Subject) -> Bool {
  state.texts.row(id) is some(text)
    and text == subject.words.text
    and any declarations: List<Words> {
      declarations.map(words => words.text) == state.declarations.entries().map(entry => entry.1)
        and every position, is_standard in subject.is_standard {
          is_standard == standard.is_declared(subject.words, position, declarations)
        }
    }
}

// The source is the stored text of a deposit that was submitted before this one.
spec fn is_source(state: State, id: Str, source: Source) -> Bool {
  state.texts.row(source.id) is some(text)
    and text == source.words.text
    and state.deposits.row(id) is some(ours)
    and state.deposits.row(source.id) is some(theirs)
    and source.is_own
      == (theirs.has_same_writer(ours) or theirs.thesis(source.id) == ours.thesis(id))
    and theirs.submission is some(earlier)
    and ours.submission is some(later)
    and earlier.number < later.number
}

spec fn are_real(passages: [Passage], state: State, id: Str, subject: Subject) -> Bool {
  every passage in passages {
    any source: Source {
      is_source(state, id, source) and passage.is_real(subject, source)
    }
  }
}

// Compares a submission with all the earlier ones, which have to be in the index.
pub fn compare(state: State, id: Str) -> Report {
  // Whatever the index says, the report is true of the stored texts.
  claim any subject: Subject {
    is_subject(state, id, subject)
      and result.adds_up(subject)
      and are_real(result.passages, state, id, subject)
  }

  // So standard wording alone never causes a hold: it takes a passage, and a passage has none.
  claim result.overlap.finding() is :clear or not result.passages.is_empty()

  // If anything is borrowed, the librarian has a passage from someone else's thesis to judge by.
  claim if result.overlap.borrowed > 0 { result.starts_with_others() }

  // No amount of other text gets a copied chapter published, or passed off as the student's own.
  claim if result.overlap.shared >= 3_000 { result.overlap.finding() is not :clear }
  claim if result.overlap.borrowed >= 3_000 { result.overlap.finding() is :shared_passages }

  number = state.submitted(id).submission?.number else panic("only submissions are compared")
  if state.last_indexed < number - 1 { panic("the earlier submissions are indexed first") }

  subject = subject_of(state, id)
  spec ours = subject
  var seeds = find_seeds(state, subject, number), comparison = Comparison(subject)
  for source_number in seeds.keys().sorted() {
    invariant identical(comparison.subject, ours)
      and are_real(comparison.candidates(), state, id, ours)

    var source_seeds = seeds.swap_remove(source_number) else panic("it's one of the keys")
    source_seeds.sort_by(seed => seed.at)
    comparison.add(source_for(state, id, source_number), source_seeds)
  }

  comparison.report()
}

fn subject_of(state: State, id: Str) -> Subject {
  claim is_subject(state, id, result)

  declarations = state.declarations.all().values().map(text => Words.of(text))
  StandardWording.of(declarations).mark(stored_words(state, id))
}

fn source_for(state: State, id: Str, source_number: Int) -> Source {
  proved require state.deposits.row(id)?.submission is some(ours) and source_number < ours.number
  claim is_source(state, id, result)

  (source_id, source) = numbered(state, source_number)
  checked = state.submitted(id)
  Source {
    id: source_id,
    is_own: source.has_same_writer(checked) or source.thesis(source_id) == checked.thesis(id),
    words: stored_words(state, source_id),
  }
}

// Returns the seeds of each source, by its number.
fn find_seeds(state: State, subject: Subject, number: Int) -> Map<Int, List<Seed>> {
  claim every source_number, _ in result { source_number < number }

  var runs = runs_in(subject.words), seeds = Map<Int, List<Seed>>()
  runs.retain(run => not subject.is_standard[run.at..run.at + run_length].has(true))
  for repeats in runs.chunks_by(run => run.hash) {
    invariant every source_number, _ in seeds { source_number < number }

    hash = repeats[0].hash
    for row in state.runs.all().under(hash).before((hash, number)).limit(max_sources_per_run) {
      invariant every source_number, _ in seeds { source_number < number }

      prove row.key().0 == hash
      prove row.key().1 < number
      edit source_seeds = seeds.get_or_insert(row.key().1, [])
      for run in repeats {
        source_seeds.push(Seed { at: run.at, source_at: row.value() })
      }
    }
  }

  seeds
}

// Returns the submission that has this number, and its id.
fn numbered(state: State, number: Int) -> (Text, Deposit) {
  claim state.deposits.row(result.0) == result.1 and result.1.submission?.number == number

  state.deposits.find(it => it.number, number) else panic("submissions are kept")
}

fn stored_words(state: State, id: Str) -> Words {
  claim state.texts.row(id) == result.text

  Words.of(state.texts.get(id) else panic("a submission has a text"))
}
