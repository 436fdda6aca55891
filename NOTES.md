# Notes

## Open questions for the owner
- **How much overlap is heavy?** The spec doesn't say. A deposit is held at 15% of its words, which
  is about one chapter, and a passage has at least 8 words.
- **Does letter case count?** The spec lets a passage differ only in spacing and punctuation, so it
  does, as do spelling (ሰ and ሠ), accents and symbols such as + and <. A copy that was put in
  capitals isn't found.
- **Is the same thesis from another account a resubmission?** Here it isn't, since it may be a stolen
  one. It's held as shared passages.
- **Is a rejected deposit still compared with?** Here it is, so that sending it again doesn't get it
  published. A corrected version therefore waits for a librarian.
- **Does the text belong to the document?** Nothing checks that. A librarian can reject a published
  deposit whose text turns out to be another.

## Rules that must always hold
1. A passage that's reported really is in both texts, at the stated positions, apart from spacing and
   punctuation.
2. Each of my words counts once toward overlap, however many sources have it.
3. Standard wording alone never gets my thesis held.
4. Only a librarian can reject my deposit.
5. A deposit with heavy overlap isn't downloadable until a librarian approves it, even if its source
   arrived a moment before. Until then only its depositor and the librarians can see it.
6. Once I've submitted a thesis, it's never lost or changed, and it gets checked.
