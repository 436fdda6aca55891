# Notes

## Open questions for the owner
- **Does letter case count?** The spec lets a passage differ only in spacing and punctuation, so it
  does, as do spelling (ሰ and ሠ), accents and symbols such as + and <. A copy that was put in
  capitals isn't found, nor is one whose accents are stored apart from their letters.
- **Is what students write in a declaration's blanks standard?** Here it isn't. So the same advisor or
  department can make a passage, with the few declared words around it. That can hold a text that has
  little else, such as a scan's front page.
- **How short may a declaration be?** Here one word will do. Declaring "the" breaks up most English
  passages, and can publish held copies at once. Withdrawing it doesn't hold them again.
- **Is the same thesis from another account a resubmission?** Here it isn't, since it may be a stolen
  one. It's held as shared passages.
- **Is a rejected deposit still compared with?** Here it is, so that sending it again doesn't get it
  published. A corrected version therefore waits for a librarian.
- **Does the text belong to the document?** Nothing checks that. A librarian can reject a published
  deposit whose text turns out to be another.
- **Who is a student?** Anyone who can reach the server can sign up, and nobody can reset a forgotten
  password. Each account may store 2,000 MiB of documents, and nothing limits the total. The spec
  names no university sign-in to use.

## Rules that must always hold
1. A passage that's reported really is in both texts, at the stated positions, apart from spacing,
   punctuation and invisible formatting characters.
2. Each of my words counts once toward overlap, however many sources have it.
3. Standard wording alone never gets my thesis held.
4. Only a librarian can reject my deposit.
5. A deposit with heavy overlap isn't downloadable until a librarian approves it, even if its source
   arrived a moment before. Until then only its depositor and the librarians can see it.
6. Once I've submitted a thesis, it's never lost or changed, and it gets checked.
7. Which apostrophe I type, and any soft hyphens in my words, never change my overlap.
8. A thesis that was deposited before an upgrade is found as a source just as if it had been deposited
   after.
9. A student's report never has a passage or an entry for a source that they may not see.

## Other rules
- A deposit that was checked before an upgrade keeps its status, its finding and its report, even if
  today's rules would call its overlap heavy. A held one that's checked again goes by today's rules.
- Standard wording is any 8 words in a row from a declaration or from two that follow each other, or
  the whole of a shorter declaration, in any letter case. It ends a passage, and it's left out of the
  total that the percentage is of.
- A new declaration has every held deposit checked again, and any that's then clear is published.
  Withdrawing one affects only later checks.
- A librarian may deposit other people's theses. So two of a librarian's deposits are the same
  student's only if they give the same `author`, in any letter case.
- Every earlier submission is a source, whether it's published, held or rejected. A draft never is.
- Each run of words is traced to its five oldest sources, so a later one may be missing from a report,
  or show fewer shared words than it has. The overlap is the same either way.
- A report lists its 1,000 longest passages, and `passage_count` says how many there are. An excerpt
  stops at 2,000 bytes and then has `is_cut`, but its offsets cover the whole passage.
- A student's report goes by what they may see when they ask. Their `passage_count` is the number of
  passages that they're shown, so it's at most 1,000. Their overlap has just `finding`, `percent` and
  `counted_words`, wherever it's shown, and hidden sources count toward those.
- An apostrophe (', ’, ʼ, ʻ, ` or ´) or a hyphen separates words, so "ta'e" is two. So does the
  zero-width space. Other invisible formatting characters (Unicode's category Cf) are ignored when
  words are compared. Offsets count them, and a word neither starts nor ends on one.
- Declarations are read by the same rules for words as theses.
- The catalog is in the order of `submitted_at`, so an approved deposit takes its place by when it
  was submitted.
- Checks run one at a time, so a deposit may stay `checking` behind others.
- A student may have 20 deposits, counting drafts, and a librarian any number. There may be 200
  declarations, of 10,000 bytes each. A title, author, file name or reason may have 1,000 bytes.
- A student's unfinished uploads may add up to 20 of the largest documents. One more gets 503.
- A librarian may decide on a deposit of their own. The latest decision is recorded with their id.
