# Notes

## Open questions for the owner
None.

## Rules that must always hold
1. A passage that's reported really is in both texts, at the stated positions, apart from spacing,
   punctuation and invisible formatting characters.
2. Each of my words counts once toward overlap, however many sources have it.
3. Standard wording alone never gets my thesis held.
4. Only a librarian can reject my deposit.
5. A deposit with heavy overlap isn't downloadable until a librarian approves it, even if its source
   arrived a moment before. Until then only its depositor and the librarians can see it.
6. Once I've submitted a thesis, it's never lost or changed, and it gets checked.
7. Which apostrophe I type, and any soft hyphens in my words, never change my overlap.
8. A thesis that was deposited before an upgrade is found as a source just as if it had been deposited
   after.
9. A student's report never has a passage or an entry for a source that they may not see.
10. If any version of my thesis is public, exactly one is in the catalog, whatever is done at once and
    whenever the server is killed.
11. Once my thesis is in the catalog, only a librarian can change which version is there.
12. A held or returned version is never shown or named to anyone but its owner and the librarians.
13. A search lists a thesis once at most, and always as its published version.
14. If my thesis is in the catalog, searching for its title finds it.
15. Only the name and password that the server was last given make anyone head librarian.
16. An upload that's refused leaves my draft as it was.
17. A report never leaves out a passage from someone else's thesis to list one of the student's own.

## Other rules
- A passage has at least 8 words. Letter case, spelling (ሰ and ሠ), symbols such as + and <, and the
  way that accents are stored all count.
- Standard wording is any 8 words in a row from a declaration or from two that follow each other, or
  the whole of a shorter declaration, in any letter case. It ends a passage, and it's left out of the
  total that the percentage is of.
- What students write in a declaration's blanks is their own. A declaration may be one word, since
  librarians are trusted.
- A new declaration has every held deposit checked again, and any that's then clear is published,
  unless it has `replaces`. Withdrawing one affects only later checks.
- The same text from another account is shared passages, and not a resubmission, unless the two are
  versions of one thesis. In a check, those are the same student's, whoever deposited them.
- A librarian may deposit other people's theses. So two of a librarian's deposits are the same
  student's only if they're versions of one thesis, or give the same `author`, in any letter case. A
  name with another apostrophe is another name.
- Every earlier submission is a source, in any status. A draft never is.
- Each run of words is traced to its five oldest sources, hidden or not, so a later one may be missing
  from a report, or show fewer shared words than it has. The overlap is the same either way.
- A report lists its first 1,000 passages, and `passage_count` says how many there are. Of two that are
  as long, the older source's is first. A saved report keeps its order until it's checked again.
- An excerpt stops at 2,000 bytes and then has `is_cut`, but its offsets cover the whole passage.
- A student's report goes by what they may see when they ask. Their `passage_count` is the number of
  passages that they're shown, so it's at most 1,000. Their overlap has just `finding`, `percent` and
  `counted_words`, wherever it's shown, and hidden sources count toward those.
- An apostrophe (', ’, ʼ, ʻ, ` or ´) or a hyphen separates words, so "ta'e" is two. So does the
  zero-width space. Other invisible formatting characters (Unicode's category Cf) are ignored when
  words are compared. Offsets count them, and a word neither starts nor ends on one.
- Declarations are read by the same rules for words as theses.
- The catalog is in the order of `submitted_at`, so an approved deposit takes its place by when it
  was submitted, and so does a version that's published again.
- A search goes by the submitted versions that the caller may see, and never by a draft. So a checking,
  held, returned or rejected version finds its thesis for its owner and the librarians, and nobody else.
- A search ignores letter case one character at a time, as standard wording does, so "ss" doesn't find
  "ß". Spelling and accents count. Some of its words may be in the title and the rest in the author.
- Checks run one at a time, so a deposit may stay `checking` behind others.
- A student may have 20 deposits, counting drafts and every version, and a librarian any number. There
  may be 200 declarations, of 10,000 bytes each. A title, author, file name or reason may have 1,000
  bytes.
- A text's headers are tested before its bytes or its draft, and `Content-Range` first. As with a
  document, a `Content-Type` that's sent twice or isn't UTF-8 gets 400.
- A student's unfinished uploads may add up to 20 of the largest documents. One more gets 503.
- A start with just one of `LIBRARIAN_NAME` and `LIBRARIAN_PASSWORD` is refused. An empty one isn't set.
  The name is matched in any letter case, as at a login.
- A head librarian who is replaced keeps their password and their sessions, as an ordinary member.
- Data from an earlier build may have several head librarians. They stay until the first start that
  has the two settings, which also ends the sessions of the one that it names.
- A librarian may decide on a deposit of their own. The latest decision is recorded with their id.
- A returned deposit is never checked or decided again.
- A deposit that's replaced, or published again, keeps its own decision.
- A deposit that's linked at approval keeps its finding and its report, where `is_own` is as it was in
  the check. The versions that join the thesis with it keep theirs too, and their `replaces` or lack of
  one, and their decisions. They may be anyone's, and may be undecided, so a link can leave a member
  with two undecided versions of one thesis.
- An approval is refused with `not_held` first, then `already_linked`, and then `not_published`. If it
  has a body that isn't JSON, or has an unknown field, it gets 400.
- A draft's versions are those of the thesis that it replaces, or none.
- Each deposit from before there were versions is a thesis of its own.
- A deposit that was checked before an upgrade keeps its status, its finding and its report, even if
  today's rules would call its overlap heavy. A held one that's checked again goes by today's rules.
- A text is counted and tested when it's uploaded. So one from before an upgrade keeps its
  `word_count`, and its draft can be submitted even if the text would now be refused.
