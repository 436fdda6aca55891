// What clients are shown of a report.
import json { Json }
import ./access { Viewer }
import ./deposit { Deposit, Status }
import ./report { Excerpt, Passage, Report, Share }
import ./state { State }
import ./views { OverlapView }

// `start` and `end` are byte offsets into the UTF-8 text. If `is_cut`, the excerpt is just the
// beginning of what's between them.
data ExcerptView { start: Int, end: Int, excerpt: Text, is_cut: Bool }

// What's optional in these two is left out if the viewer may not see the source.
data PassageView { words: Int, in_deposit: ExcerptView, source_id: Text?, in_source: ExcerptView? }
data SourceView { shared_words: Int, is_own: Bool, deposit: SourceDeposit? }

data SourceDeposit { id: Text, title: Text, author: Text, status: Status }

pub data ReportView is Json {
  overlap: OverlapView,
  sources: List<SourceView>,
  passage_count: Int,
  passages: List<PassageView>,
}

pub spec fn is_source_hidden(state: State, viewer: Viewer, id: Str) -> Bool {
  state.deposits.row(id) is some(source) and access.is_hidden_from(source, viewer)
}

spec fn ExcerptView.shows(self, excerpt: Excerpt) -> Bool {
  @start == excerpt.start
    and @end == excerpt.end
    and @excerpt == excerpt.text
    and @is_cut == (excerpt.start + excerpt.text.size < excerpt.end)
}

// The view has the stored passage, less the source's side if that's hidden from the viewer now.
spec fn PassageView.shows(self, passage: Passage, is_hidden: Bool) -> Bool {
  @words == passage.words
    and @in_deposit.shows(passage.in_deposit)
    and if is_hidden {
      @source_id is none and @in_source is none
    } else {
      @source_id == passage.source_id
        and @in_source is some(excerpt)
        and excerpt.shows(passage.in_source)
    }
}

spec fn SourceView.shows(self, share: Share, is_hidden: Bool) -> Bool {
  @shared_words == share.words
    and if is_hidden { @deposit is none } else { @deposit?.id == share.source_id }
}

// `checked` is the deposit that the report is about.
pub fn of_report(state: State, viewer: Viewer, checked: Deposit, report: Report) -> ReportView {
  claim result.overlap == views.of_overlap(report.overlap)
    and result.passage_count == report.passage_count
  claim result.passages.size == report.passages.size and every i, passage in report.passages {
    result.passages[i].shows(passage, is_source_hidden(state, viewer, passage.source_id))
  }

  claim result.sources.size == report.shares.size and every i, share in report.shares {
    result.sources[i].shows(share, is_source_hidden(state, viewer, share.source_id))
  }

  ReportView {
    overlap: views.of_overlap(report.overlap),
    sources: report.shares.map(share => of_share(state, viewer, checked, share)),
    passage_count: report.passage_count,
    passages: report.passages.map(passage => {
      of_passage(passage, shows_source: viewer.may_see(state.submitted(passage.source_id)))
    }),
  }
}

fn of_share(state: State, viewer: Viewer, checked: Deposit, share: Share) -> SourceView {
  source = state.submitted(share.source_id)
  SourceView {
    shared_words: share.words,
    is_own: source.has_same_writer(checked),
    deposit: if viewer.may_see(source) {
      SourceDeposit {
        id: share.source_id,
        title: source.title,
        author: source.author,
        status: source.status,
      }
    } else {
      none
    },
  }
}

fn of_passage(passage: Passage, shows_source: Bool) -> PassageView {
  PassageView {
    words: passage.words,
    in_deposit: of_excerpt(passage.in_deposit),
    source_id: if shows_source { passage.source_id } else { none },
    in_source: if shows_source { of_excerpt(passage.in_source) } else { none },
  }
}

fn of_excerpt(excerpt: Excerpt) -> ExcerptView {
  Excerpt { start, end, text } = excerpt
  ExcerptView { start, end, excerpt: text, is_cut: text.size < end - start }
}
