# Notes

## Open questions for the owner
None.

## Rules that must always hold
1. A passage that's reported really is in both texts, at the stated positions, apart from spacing,
   punctuation and invisible formatting characters.
2. Each of my words counts once toward overlap, however many sources have it.
3. Which apostrophe I type, and any soft hyphens in my words, never change my overlap.
4. Standard wording alone never gets my thesis held.
5. A report never leaves out a passage from someone else's thesis to list one of the student's own.
6. A deposit with heavy overlap isn't downloadable until a librarian approves it, even if its source
   arrived a moment before.
7. Only a librarian can reject my deposit.
8. While my deposit is held or returned, it's never shown or named to anyone but me and the librarians.
   Nor does a student's report have a passage or an entry for any other source that they may not see.
9. An upload that's refused leaves my draft as it was. Once I've submitted a thesis, it's never lost or
   changed, and it gets checked.
10. A thesis that was deposited before an upgrade is found as a source just as if it had been deposited
    after.
11. If any version of my thesis is public, exactly one is in the catalog, whatever is done at once and
    whenever the server is killed. Only a librarian can change which.
12. If my thesis is in the catalog, searching for its title finds it. A search lists it once at most, and
    always as its published version.
13. Only the name and password that the server was last given make anyone head librarian.

## Other rules
**Words and checks**
- Theses and declarations have the same rules for words. An apostrophe (', ’, ʼ, ʻ, ` or ´), a hyphen or
  a zero-width space separates two, so "ta'e" is two words. Other formatting characters (Unicode's
  category Cf) are ignored, but offsets count them, and a word neither starts nor ends on one.
- Standard wording and searches ignore letter case one character at a time, so "ss" doesn't match "ß".
  Spelling, symbols and accents count in those, as they do in a passage.
- Standard wording is any 8 words in a row from a declaration or from two that follow each other, or
  the whole of a shorter declaration, which may be one word. It ends a passage, and it's left out of the
  total that the percentage is of. What students write in the blanks is their own.
- A held deposit that's clear when it's checked again is published, unless it has `replaces`. A returned one
  is never checked again. Withdrawing a declaration affects only later checks.
- Every earlier submission is a source, in any status. A run of words is traced to its five oldest, so a
  later one may be missing from a report, or show fewer shared words. The overlap is the same either way.
- Two deposits are the same student's if they're versions of one thesis, or come from one account. If
  either was sent as a librarian, the account isn't enough, and they have to give the same `author` too,
  in any letter case. A name with another apostrophe is another name.

**Reports**
- Of two passages that are as long, the older source's is first. An excerpt stops at 2,000 bytes and then
  has `is_cut`, but its offsets cover the whole passage.
- A librarian's `passage_count` is of all the passages, listed or not. A student's is of those that
  they're shown, which goes by what they may see when they ask. Their overlap has just `finding`,
  `percent` and `counted_words`, wherever it's shown.

**Decisions and versions**
- A librarian may decide on a deposit of their own. The latest decision is recorded with their id, and a
  deposit that's replaced, or published again, keeps its own.
- The catalog is in the order of `submitted_at`, whenever a deposit was approved or published again.
- An approval is refused with `not_held` first, then `already_linked`, and then `not_published`. If it
  has a body that isn't JSON, or has an unknown field, it gets 400.
- A deposit that's linked at approval keeps its finding and its report, where `is_own` is as it was in
  the check. The versions that join the thesis with it keep theirs too, and their `replaces` or lack of
  one, and their decisions. They may be anyone's, and may be undecided, so a link can leave a member
  with two undecided versions of one thesis.
- A draft's versions are those of the thesis that it replaces, or none.

**Sizes and uploads**
- A student may have 20 deposits, counting drafts and every version, and a librarian any number. There
  may be 200 declarations, of 10,000 bytes each. A title, author, file name or reason may have 1,000
  bytes.
- A student's unfinished uploads may add up to 20 of the largest documents. One more gets 503.
- A text's headers are tested before its bytes or its draft, and `Content-Range` first. As with a
  document, a `Content-Type` that's sent twice or isn't UTF-8 gets 400.

**The head librarian**
- A start with just one of `LIBRARIAN_NAME` and `LIBRARIAN_PASSWORD` is refused. An empty one isn't set.
  The name is matched in any letter case, as at a login.
- A head librarian who is replaced keeps their password and their sessions, as an ordinary member.

**Data from an earlier build**
- An upgrade applies no new rule to what was saved. A deposit keeps its status, its finding, and its
  report and that report's order, until it's checked again, which goes by today's rules. A text keeps its
  `word_count`, and its draft can be submitted even if the text would now be refused. Each deposit from
  before there were versions is a thesis of its own.
- There may be several head librarians. They stay until the first start that has the two settings, which
  also ends the sessions of the one that it names.
