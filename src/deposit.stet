// A deposit, and the steps that it goes through.
import server/attachments

pub const max_text_bytes = 4 << 20
pub const max_words = 500_000
pub const max_document_bytes = 100 << 20

pub type Label = Text where not it.is_blank() and it.size <= 1_000, "must have 1 to 1,000 bytes"

pub data Document { name: Label, file: attachments.File }

// `owner` is the id of the member who made the deposit. `word_count` is none until it has a text.
pub data Deposit {
  owner: Text,
  title: Label,
  author: Label,
  word_count: Size? = none,
  document: Document? = none,
}
