// Shows that adding up the lengths of matches, less their overlaps, counts the words in them.
part of report

proof fn count_splits(matches: [Match], from: Int, middle: Int, until: Int) {
  require from <= middle <= until
  claim covered_count(matches, from, until)
    == covered_count(matches, from, middle) + covered_count(matches, middle, until)
}

proof fn count_of_gap(matches: [Match], from: Int, until: Int) {
  require every position in from..until { not matches.any(found => found.covers(position)) }
  claim covered_count(matches, from, until) == 0
}

proof fn count_with_next(matches: [Match], done: Int, counted_until: Int) {
  require matching.are_in_order(matches) and 0 <= done < matches.size
  require counted_until
    == if done == 0 { 0 } else { matches[done - 1].at + matches[done - 1].length }

  spec next = matches[done]
  spec start = max(next.at, counted_until)
  spec end = next.at + next.length
  claim covered_count(matches[..done + 1], 0, end)
    == covered_count(matches[..done], 0, counted_until) + end - start

  // The count has three parts: what was counted already, any gap, and the next match's new words.
  count_splits(matches[..done + 1], 0, counted_until, end)
  count_splits(matches[..done + 1], counted_until, start, end)  // the gap, and then the new words
  count_of_gap(matches[..done + 1], counted_until, start)
  prove covered_count(matches[..done + 1], start, end) == end - start
  prove every position in 0..counted_until {
    if next.covers(position) { matches[done - 1].covers(position) }
  }
}
