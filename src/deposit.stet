// A deposit, and the steps that it goes through.
import unicode
import server/attachments
import server/store
import ./overlap { Overlap }

pub const max_text_bytes = 4 << 20
pub const max_words = 500_000
pub const max_document_bytes = 100 << 20

pub type Label = Text where not it.is_blank() and it.size <= 1_000, "must have 1 to 1,000 bytes"

pub data Document { name: Label, file: attachments.File }

pub type Status = draft | checking | held | published | rejected | returned | replaced

// Submissions are numbered from 1, and each is compared with those that have a lower number.
// `is_by_librarian` is as of then, so a later change of role doesn't change whose work it is.
//
// Its default is only for the earliest builds' data, which didn't record it, so always give it. A
// librarian's deposits from then read as a student's, and count as one person's in any later check.
pub data Submission { number: Int, at: Moment, is_by_librarian: Bool = false }

// A librarian's approval, rejection or return. The last two have a reason.
pub data Decision { librarian: Text, at: Moment, reason: Label? }

// `owner` is the id of the member who made the deposit. `word_count` is none until it has a text,
// and `overlap` until it has been checked.
//
// Each submission is a version of one thesis. One that replaces nothing begins a thesis, which
// takes its id. One that replaces another joins that one's thesis, whose id is then in
// `joined_thesis`. When a librarian links two theses, every version of one joins the other, so the
// deposit that a thesis is named after needn't be its oldest. It may be hidden too, so never show a
// thesis's id.
//
// `edition` is one more than that of the version whose place it took in the catalog, so of those
// that are replaced, the highest was replaced most recently.
pub data Deposit {
  owner: Text,
  title: Label,
  author: Label,
  word_count: Size? = none,
  document: Document? = none,
  status: Status = :draft,
  submission: Submission? = none,
  overlap: Overlap? = none,
  decision: Decision? = none,
  replaces: Text? = none,
  joined_thesis: Text? = none,
  edition: Int = 0,
}
  where (status is :draft) == (submission is none)
    and (status is :draft | :checking) == (overlap is none)
    and (status is :draft or (word_count is not none and document is not none))
    and match (status, replaces) {
      (:draft, _) => joined_thesis is none  // It joins when it's submitted.
      (_, some(_)) => joined_thesis is not none
      // It began a thesis, and goes along if a later version is linked. It's decided by then, and
      // none of a linked thesis's versions is public.
      (:rejected | :returned, none) => true
      (_, none) => joined_thesis is none
    }

pub Deposit is store.Row { joined_thesis as "first_version" }

// The thesis of a submission that has this id. `State.thesis_of` covers drafts too.
pub fn Deposit.thesis(self, id: Str) -> Text { @joined_thesis else copy id }

// The same for claims, so that a slip in `thesis` can't change them too.
pub spec fn Deposit.true_thesis(self, id: Str) -> Str { @joined_thesis else id }

pub fn Deposit.is_clear(self) -> Bool { @overlap is some(overlap) and overlap.finding() is :clear }

// A replaced version may have been cited, so it stays public.
pub fn Deposit.is_public(self) -> Bool { @status is :published | :replaced }

// Whether a check may still publish or hold it.
pub fn Deposit.is_undecided(self) -> Bool { @status is :checking | :held }

pub fn Deposit.is_complete(self) -> Bool { @word_count is not none and @document is not none }

// Whether one person wrote both. A student deposits their own work, however they write their name.
// A librarian deposits anyone's, so then the names have to agree too.
pub fn Deposit.has_same_writer(self, other: Deposit) -> Bool {
  claim if result { @owner == other.owner }

  is_by_librarian =
    @submission?.is_by_librarian == true or other.submission?.is_by_librarian == true
  @owner == other.owner
    and (not is_by_librarian or unicode.name_key(@author) == unicode.name_key(other.author))
}

// Whether this is the same thesis, submitted by the same member at the same place in the order.
pub fn Deposit.is_same_submission(self, other: Deposit) -> Bool {
  @owner == other.owner
    and @title == other.title
    and @author == other.author
    and @word_count == other.word_count
    and @document == other.document
    and @submission == other.submission
}

// Whether its check and its review went the same way.
pub fn Deposit.has_same_outcome(self, other: Deposit) -> Bool {
  @status == other.status
    and @overlap == other.overlap
    and @decision == other.decision
    and @edition == other.edition
}

pub fn Deposit.record_check(edit self, overlap: Overlap) {
  require @is_undecided()
  claim @status
    == if overlap.finding() is :clear and @replaces is none {
      Status.published
    } else {
      Status.held
    }

  needs_review = overlap.finding() is not :clear or @replaces is not none
  status: Status = if needs_review { :held } else { :published }
  self = Deposit { ..self, status, overlap }
}
