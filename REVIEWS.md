# Reviews

## 2027-01-07, at 1be7b94
One minor bug. All that follows was seen on the built server. "a1..a20" is the words "a1 a2 … a20".

### What I tried
- 40 random histories of 70 steps against a separate model, with kills: overlaps, offsets, declarations,
  versions, decisions, searches and paging, for each role. They all agreed.
- Strangers, repeated idempotency keys, odd titles, file names and queries, 16 copies or approvals at
  once, uploads that were slow, cut short or overtaken by a submit, and 12 restarts in a row with large
  checks queued.
- The largest texts and reports, 200 of the largest declarations, 50,000 theses, data from the first
  build with checks pending, stored files cut short, a second server on one folder, and README.md's
  examples.

### Bugs
**1. A part of a text is saved as the whole text.**
- Input: the text w1..w1000, which has 4,892 bytes, is sent in two `PUT /deposits/:id/text` requests,
  with `Content-Range: bytes 0-3999/4892` and then `bytes 4000-4891/4892`. It's then submitted.
  Resuming an upload with `curl -C OFFSET -T thesis.txt` does the same.
- Right answer: 400, with the draft left as it was. Each request says that it's only a part, and
  `/document` refuses the same requests with "partial uploads aren't supported".
- It did: 200 for both, and kept only the second part. The thesis was published with 179 words,
  starting "2 w823", and can't be changed. Another student's copy of w1..w800 was then published at 0%.
  The only sign is `word_count`.
- Likewise, `curl -X PUT -F f=@thesis.txt` gets 200, and the form's boundaries and headers become part
  of the text. `/document` refuses that with 415.

### For the owner to decide
Each of these follows the rules as they're written, but could hurt a user. README.md didn't give 1 to 4.

1. **A report can have none of the borrowed passages.** Abebe submits a1..a4000, and Bontu b1..b40000.
   Her correction changes every 40th word of hers, and adds his text with every 16th word changed. It's
   held as `shared_passages`, with 3,750 borrowed words. The librarian's report lists 1,000 of 1,250
   passages, and all are from her own first version, since those are longer. It names Abebe's thesis,
   but there's no way to get an excerpt or an offset in it. Should borrowed passages come first?
2. **A form can cause a hold if its blanks are marked with words.** A librarian declares "Approved by the
   Board of Examiners: Advisor [name] Signature [signature] Date [date] Examiner [name] Signature
   [signature] Date [date]". Two students submit just that form, with ____ in each blank. The second is
   held at 100%, though every word is the librarian's. It's published if the declaration has ____ too.
3. **Some characters that can't be seen still hide a copy.** A whole copy is published at 0% with U+FE0F
   or U+034F in its words, or with U+2800 or U+3164 for its spaces. A copy with ʽ, ʾ, ʿ, ʹ or ꞌ for its
   apostrophes is published too, if they come every few words.
4. **Returning a deposit ends the chance to link it.** The library loaded L. Chaltu's copy C1 is
   returned, and her C2 replaces C1. Approving C2 with `replaces` L gets 409 `already_linked`, and
   approving it without puts the thesis in the catalog twice.
5. **A hidden thesis can be guessed at.** The right guess at 8 words of a held thesis got 8%, and a wrong
   one 0%. With six deposits of three guesses, the last report also singled out the right one.
6. **Nothing ties the text to the document.** A published thesis's exact document, sent by another
   student with the text "x", was published. The two have the same `sha256`.
7. **Capitals and respelling hide a copy.** One in capitals, and one with ሠ for ሰ, were published at 0%.
   A search for ስነ doesn't find ሥነ either, nor does "café" with its accent stored apart.
8. **Declaring "the" published a held copy,** which stayed published when that was withdrawn.
9. **The same advisor and department in a form's blanks** held a text that had little else, at 83%.
10. **A copy can be called a resubmission.** That happens if a librarian deposits both theses with the
    author "Unknown". It also happens after a wrong link is rejected: the copier's next version has 0
    borrowed words. Both are still held.
11. **A report can leave out the published source.** After five returned versions and an approved one,
    a copier was held at 100% with no source shown. The librarian saw only the five returned ones.
12. **New deposits wait behind a declaration's checks.** With 150 held theses of 30,000 words, one
    declaration kept a 100-word deposit `checking` for about a minute. With 300 held copies of one
    thesis and 20 declarations, the queue was still behind after 6 minutes. Once, a queue that should
    have taken 2 minutes had barely moved after 5. Two more tries didn't repeat that.
13. **Guests' searches slow the catalog.** With 50,000 theses and 64 searches at once, plain
    `GET /theses` took up to 8 s.
14. **A student with 20 submissions can't send a correction,** even one that a librarian asked for, and
    a librarian can't send it for them with `replaces`.
15. **A thesis can be on two pages of a search,** if its published version is rejected between them.

## 2027-01-07, a second review, at f237643
Two minor bugs. All that follows was seen on the built server. The code is as it was for the review
above, so its bug is still open.

### What I tried
- Accounts: odd names, appointing and dismissing, ended sessions, and changing the head librarian's
  settings between starts.
- Data from the builds at 179bf0f and 868248f, with held deposits and drafts: checking again, submitting
  and linking. Going back to an older build is refused, and loses nothing.
- 1,100 theses of 30,000 Ethiopic words that share phrases. Each took about 0.65 s from upload to
  finding, with no slowing after the first 300. After a kill, 20 copies each got the right source.
- A 14-second check against 500 of the largest sources, with readers, a stop and five kills. Searches
  of 40,000 Ethiopic titles. Three rounds of 20 declarations, which didn't repeat the stall in 12 above.
- Cursors that were cut short, forged or taken from another list, the same document twice, 23 uploads
  of the largest one to a draft, 25 that were abandoned, and a data folder reached through a link.

### Bugs
**1. A member whose name is an email address can't be made a librarian.**
- Input: `POST /join` with the name `almaz@aau.edu.et`. She can then log in and publish a thesis. The
  head librarian sends `PUT /librarians/almaz@aau.edu.et`.
- Right answer: 204, and she's a librarian. README.md says that this route appoints a member, and puts
  no limit on names. It works for `አበበ ከበደ`, `Ga'ee` and `@almaz`.
- It did: 404 `not_found`, as if she had no account. So did `%40` for the @, her member id, and the names
  `Almaz.T@gmail.com` and `almaz@library`. Her account shows `"unconfirmed": true`, but no route confirms
  or renames one, so she has to sign up again under another name.

**2. Two authors' theses that a librarian loaded on the first build stay "the same student's".**
- Input: on the build at 179bf0f, the head librarian submits a1..a100 with the author "Abebe", and then
  the same text with the author "Bontu", which is held. Today's build is started on that data, and a
  librarian adds any declaration, so that Bontu's is checked again.
- Right answer: `shared_passages`, with 100 borrowed words. NOTES.md says that a held deposit that's
  checked again goes by today's rules, and that two of a librarian's deposits are the same student's
  only if they're versions of one thesis or give the same `author`. The same steps from 868248f give
  that answer.
- It did: `likely_resubmission`, with 0 borrowed words and `is_own` true for Abebe's thesis. It's still
  held, but `GET /reviews?finding=shared_passages` doesn't list it. This affects only data that old.

### For the owner to decide
Each of these follows the rules as they're written, but could hurt a user. README.md gives only 7 and
parts of 1 and 4.

1. **A head librarian can never be locked out.** After a restart with a new `LIBRARIAN_PASSWORD`, the
   old password still works and the new one gets 401, with no warning in the log. A new
   `LIBRARIAN_NAME` makes a second head, but their `DELETE /librarians/head` gets 403 `outranked`. So
   whoever has left the post, or has learned the password, can go on reading hidden theses and rejecting
   any thesis for good. No member can change a password either.
2. **A dismissed librarian still owns the theses that they loaded.** After her dismissal, Almaz could
   download Chaltu's thesis and its report, though it had been rejected as confidential. She could also
   submit a version of Dawit's under her own name, which was held as `likely_resubmission`. The head
   librarian got 403 for a draft that `replaces` Dawit's.
3. **Tables can hold a thesis that copies nothing.** One earlier thesis has "0.00 0.00 0.00 0.00", once.
   A thesis with 30,000 words of its own, and 100 rows of 15 such zeros, was held as `shared_passages`
   with 3,000 borrowed words and 1,200 passages. Since + and | are words, so was one with 300 table rows
   between `+-----+` borders of 8 columns, against a source with one such row. Should a passage need a
   letter?
4. **One stranger can flood the catalog.** From one address, 550 accounts submitted 11,000 deposits with
   the text "x" in 21 s, and such a text is published unseen. A librarian can only reject them one at a
   time, and can't close an account.
5. **A copy that arrives before its source stays published at 0%.** When the library loaded the original
   later, the original was held as 100% borrowed. Once that's approved, only its report points to the
   copy, and no list does.
6. **An older version can displace a newer one with no warning.** In a linked thesis, the librarian and
   then the student each submit a correction. Approving hers and then his leaves his in the catalog.
7. **A student can be held with no passage to look at.** A text drew on a rejected thesis in 1,200
   passages, and on a published one in shorter ones. Its owner's report named the published source, with
   4,584 words, but had no passages.
8. **A text that's sent as JSON is saved with its escapes.** A whole Amharic copy sent to `/text` as
   `{"text": "\u1324…"}`, with `Content-Type: application/json`, got 200 and was published at 0%. This is
   akin to the form in the first review's bug.
9. **A title with ligatures isn't found by its plain spelling.** "Coﬀee Proﬁts", as it may be pasted from
   a PDF, isn't found by "coffee" or "profits".
10. **`curl -C -` and `wget -c` can't resume a document's download.** The first fails, and the second
    starts again, which matters for 100 MiB on a poor line. A range is sent only with `If-Range`.
