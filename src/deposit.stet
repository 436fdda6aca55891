// A deposit, and the steps that it goes through.

pub type Label = Text where not it.is_blank() and it.size <= 1_000, "must have 1 to 1,000 bytes"

// `owner` is the id of the member who made the deposit.
pub data Deposit { owner: Text, title: Label, author: Label }
