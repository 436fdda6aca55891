// What clients are shown of a report.
part proofs/report_views

import json { Json }
import ./access { Viewer }
import ./deposit { Deposit, Status }
import ./report { Excerpt, Passage, Report, Share }
import ./state { State }
import ./views { OverlapView }

// `start` and `end` are byte offsets into the UTF-8 text. If `is_cut`, the excerpt is just the
// beginning of what's between them.
data ExcerptView { start: Int, end: Int, excerpt: Text, is_cut: Bool }

data PassageView { words: Int, in_deposit: ExcerptView, source_id: Text, in_source: ExcerptView }
data SourceView { shared_words: Int, is_own: Bool, deposit: SourceDeposit }
data SourceDeposit { id: Text, title: Text, author: Text, status: Status }

pub data ReportView is Json {
  overlap: OverlapView,
  sources: List<SourceView>,
  passage_count: Int,
  passages: List<PassageView>,
}

spec fn is_source_hidden(state: State, viewer: Viewer, id: Str) -> Bool {
  state.deposits.row(id) is some(source) and access.is_hidden_from(source, viewer)
}

spec fn ExcerptView.shows(self, excerpt: Excerpt) -> Bool {
  @start == excerpt.start
    and @end == excerpt.end
    and @excerpt == excerpt.text
    and @is_cut == (excerpt.start + excerpt.text.size < excerpt.end)
}

spec fn PassageView.shows(self, passage: Passage) -> Bool {
  @words == passage.words
    and @in_deposit.shows(passage.in_deposit)
    and @source_id == passage.source_id
    and @in_source.shows(passage.in_source)
}

spec fn SourceView.shows(self, state: State, checked: Deposit, share: Share) -> Bool {
  state.deposits.row(share.source_id) is some(source)
    and @shared_words == share.words
    and @is_own == (share.is_own else source.has_same_writer(checked))
    and @deposit.id == share.source_id
    and @deposit.title == source.title
    and @deposit.author == source.author
    and @deposit.status == source.status
}

// The report's passages and shares, less those of the sources that are hidden from the viewer now.
pub spec fn open_passages(state: State, viewer: Viewer, report: Report) -> [Passage] {
  report.passages.filter(passage => not is_source_hidden(state, viewer, passage.source_id))
}

pub spec fn open_shares(state: State, viewer: Viewer, report: Report) -> [Share] {
  report.shares.filter(share => not is_source_hidden(state, viewer, share.source_id))
}

// `checked` is the deposit that the report is about.
pub fn of_report(state: State, viewer: Viewer, checked: Deposit, report: Report) -> ReportView {
  claim result.overlap == views.of_overlap(viewer, report.overlap)
  claim result.passage_count
    == if viewer.is_librarian() { report.passage_count } else { result.passages.size }
  claim result.passages.size == open_passages(state, viewer, report).size
    and every i, passage in open_passages(state, viewer, report) {
      result.passages[i].shows(passage)
    }

  claim result.sources.size == open_shares(state, viewer, report).size
    and every i, share in open_shares(state, viewer, report) {
      result.sources[i].shows(state, checked, share)
    }

  // Nothing in it is from a hidden source.
  claim every passage in result.passages { not is_source_hidden(state, viewer, passage.source_id) }
  claim every source in result.sources { not is_source_hidden(state, viewer, source.deposit.id) }

  // Each source is looked up in a `map`, since privacy.stet's proofs can't see into a `filter`.
  sources = report.shares.map(share => of_share(state, viewer, checked, share))
  passages = report.passages.map(passage => of_passage(state, viewer, passage))
  proof lines_up(
    sources,
    report.shares,
    share => not is_source_hidden(state, viewer, share.source_id),
    (view, share) => view.shows(state, checked, share),
  )
  proof lines_up(
    passages,
    report.passages,
    passage => not is_source_hidden(state, viewer, passage.source_id),
    (view, passage) => view.shows(passage),
  )

  shown = present(passages)
  ReportView {
    overlap: views.of_overlap(viewer, report.overlap),
    sources: present(sources),
    passage_count: if viewer.may_see_totals() { report.passage_count } else { shown.size },
    passages: shown,
  }
}

fn present<T: Copy>(items: [T?]) -> List<T> { items.filter_map(item => item) }

// This and the next return none if the viewer may not see the source.
fn of_share(state: State, viewer: Viewer, checked: Deposit, share: Share) -> SourceView? {
  source = state.submitted(share.source_id)
  if not viewer.may_see(source) { return none }
  SourceView {
    shared_words: share.words,
    is_own: share.is_own else source.has_same_writer(checked),
    deposit: SourceDeposit {
      id: share.source_id,
      title: source.title,
      author: source.author,
      status: source.status,
    },
  }
}

fn of_passage(state: State, viewer: Viewer, passage: Passage) -> PassageView? {
  if not viewer.may_see(state.submitted(passage.source_id)) { return none }
  PassageView {
    words: passage.words,
    in_deposit: of_excerpt(passage.in_deposit),
    source_id: passage.source_id,
    in_source: of_excerpt(passage.in_source),
  }
}

fn of_excerpt(excerpt: Excerpt) -> ExcerptView {
  Excerpt { start, end, text } = excerpt
  ExcerptView { start, end, excerpt: text, is_cut: text.size < end - start }
}
