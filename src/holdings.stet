// Indexes the runs of words in submitted theses, and compares one with those that came before it.
import xxh
import ./matching { run_length, Seed, Subject }
import ./report { Comparison, Report, Source }
import ./standard { StandardWording }
import ./state { State }
import ./words { Words }

// A common phrase may be in thousands of theses, so each run is followed only to the oldest few.
// The overlap doesn't depend on this, since a word counts once, for its oldest source.
const max_sources_per_run = 5

// The run of words that starts at a position.
pub data Run { hash: u64, at: Size }

// Returns a text's runs, in the order of their hashes, which is how the index is laid out. Runs
// with the same hash are in the text's order. The hashes are stored, so don't change how they're
// made.
fn runs_in(words: Words) -> List<Run> {
  var word_hashes = List<u8>(), runs = List<Run>()
  for position in 0..words.count() { word_hashes.put_le64(xxh.xxh64(words.word(position))) }
  for at in 0..=words.count() - run_length {
    runs.push(Run { hash: xxh.xxh64(word_hashes[at * 8..(at + run_length) * 8]), at })
  }

  runs.sort_by(run => run.hash)
  runs
}

// Returns the first place of each distinct run in a submission. Standard wording is included,
// because a librarian may withdraw a declaration later.
pub fn runs_to_index(state: State, number: Int) -> List<Run> {
  var runs = runs_in(submission(state, number).words)
  runs.dedup_by(run => run.hash)
  runs
}

// It's safe to add the same runs again.
pub fn index(edit state: State, number: Int, runs: [Run]) {
  for run in runs { state.runs.put((run.hash, number), run.at) }
}

// Compares a submission with all the earlier ones, which have to be in the index.
pub fn compare(state: State, number: Int) -> Report {
  require state.last_indexed >= number - 1

  Thesis { owner, words, .. } = submission(state, number)
  subject =
    StandardWording.of(state.declarations.all().values().map(text => Words.of(text))).mark(words)
  var seeds = find_seeds(state, subject, number), comparison = Comparison(subject)
  for source_number in seeds.keys().sorted() {
    var source_seeds = seeds.swap_remove(source_number) else panic("it's one of the keys")
    source_seeds.sort_by(seed => seed.at)
    source = submission(state, source_number)
    comparison.add(
      Source { id: source.id, is_own: source.owner == owner, words: source.words },
      source_seeds,
    )
  }

  comparison.report()
}

// Returns the seeds of each source, by its number.
fn find_seeds(state: State, subject: Subject, number: Int) -> Map<Int, List<Seed>> {
  var runs = runs_in(subject.words), seeds = Map<Int, List<Seed>>()
  runs.retain(run => not subject.is_standard[run.at..run.at + run_length].has(true))
  for repeats in runs.chunks_by(run => run.hash) {
    hash = repeats[0].hash
    for row in state.runs.all().under(hash).before((hash, number)).limit(max_sources_per_run) {
      edit source_seeds = seeds.get_or_insert(row.key().1, [])
      for run in repeats {
        source_seeds.push(Seed { at: run.at, source_at: row.value() })
      }
    }
  }

  seeds
}

type Thesis { id: Text, owner: Text, words: Words }

fn submission(state: State, number: Int) -> Thesis {
  (id, deposit) = state.deposits.find(it => it.number, number) else panic("submissions are kept")
  text = state.texts.get(id) else panic("a submission has a text")
  Thesis { id, owner: deposit.owner, words: Words.of(text) }
}
