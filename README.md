# Thesis deposit overlap check

This is an HTTP thesis repository for a university whose students write in several languages. A student
uploads a document and its plain text, and the server compares the text with every earlier submission.
A thesis with little overlap is published at once. One with heavy overlap waits for a librarian, who
gets a report of the passages that it shares.

## A first deposit

Build the server and start it:

    stet build
    tmp/main

In another terminal, Abebe deposits a thesis. Then Bontu deposits one that has a sentence of his, with
other punctuation, and reads her report. This needs bash, curl 7.82 and Python 3.9, or later ones.

    url=127.0.0.1:8080
    field() { python3 -c "import json, sys; print(json.load(sys.stdin)['$1'])"; }
    join() { curl -s $url/join --json '{"name": "'$1'", "password": "teff and coffee"}' | field token; }
    as() { curl -s -w '\n' -H "Authorization: Bearer $1" "${@:2}"; }
    deposit() {  # Takes a token, the details and the text, and prints the deposit's id.
      id=$(as $1 $url/deposits --json "$2" | field id)
      as $1 -X PUT $url/deposits/$id/text --data-binary "$3" > /dev/null
      as $1 -X PUT "$url/deposits/$id/document?name=thesis.pdf" --data-binary '%PDF' > /dev/null
      as $1 -X POST $url/deposits/$id/submit | field id
      sleep 1  # The check runs in the background.
    }

    abebe=$(join abebe)
    bontu=$(join bontu)
    text='ጤፍ፡በኢትዮጵያ፡ውስጥ፡በስፋት፡የሚመረት፡የእህል፡ዓይነት፡ነው።'
    first=$(deposit $abebe '{"title": "የጤፍ ምርት", "author": "Abebe Kebede"}' "$text")
    copy=$(deposit $bontu '{"title": "Grains", "author": "Bontu Tola"}' "Chapter 1: ${text//፡/ }")
    as $bontu $url/deposits/$copy/report | python3 -m json.tool --no-ensure-ascii --indent 2

It prints this, with another id:

    {
      "overlap": {
        "finding": "shared_passages",
        "percent": 80,
        "counted_words": 10
      },
      "sources": [
        {
          "shared_words": 8,
          "is_own": false,
          "deposit": {
            "id": "06647caefd0df00e4448e6b21e769799",
            "title": "የጤፍ ምርት",
            "author": "Abebe Kebede",
            "status": "published"
          }
        }
      ],
      "passage_count": 1,
      "passages": [
        {
          "words": 8,
          "in_deposit": {
            "start": 11,
            "end": 108,
            "excerpt": "ጤፍ በኢትዮጵያ ውስጥ በስፋት የሚመረት የእህል ዓይነት ነው",
            "is_cut": false
          },
          "source_id": "06647caefd0df00e4448e6b21e769799",
          "in_source": {
            "start": 0,
            "end": 111,
            "excerpt": "ጤፍ፡በኢትዮጵያ፡ውስጥ፡በስፋት፡የሚመረት፡የእህል፡ዓይነት፡ነው",
            "is_cut": false
          }
        }
      ]
    }

Abebe's thesis is published. Eight of Bontu's ten words are his, so hers is held for review. To upload
real files, use `curl -T thesis.txt` in place of `-X PUT --data-binary`.

## How a deposit is checked

The check finds passages of 8 or more words in a row. It treats Ethiopic and other punctuation as
spaces, ignores formatting characters such as soft hyphens, and leaves out the standard declarations
that librarians supply. A number of words is heavy at 15% of the counted words, or at 3,000 words.

| Finding | When | The deposit is |
|-|-|-|
| `clear` | The number of its words that are in earlier submissions isn't heavy | published |
| `likely_resubmission` | At least half first appeared in the same student's deposits, and the number in other people's isn't heavy | held for review |
| `shared_passages` | Otherwise | held for review |

A deposit that `replaces` another is held for review whatever its finding.

## Reviewing deposits

Held deposits wait for a librarian, and a head librarian appoints those. To have one, stop the server
and start it with two settings:

    LIBRARIAN_NAME=head LIBRARIAN_PASSWORD='a long secret' tmp/main

The head can review too. Each example from here on goes on from the one before, in the same terminal.

    head=$(curl -s $url/login --json '{"name": "head", "password": "a long secret"}' | field token)
    as $head $url/reviews                             # Bontu's deposit
    as $head $url/deposits/$copy/reject --json '{"reason": "Chapter 1 is copied"}'

At each start, those two settings decide who the one head librarian is:
- The account that they name has that role and that password. It may be an existing member's. If it
  gains the role or its password changes, its earlier sessions end.
- Any other head becomes an ordinary member, and keeps their deposits. Other librarians stay.
- A start with the same settings, or with neither, changes nothing.
- If they can't be used, as with a password of under 8 characters, the server says why, changes no
  account and doesn't start.

## Correcting a thesis

Deposits that are linked by `replaces` or at an approval, directly or through others, are the versions
of one thesis. Here Abebe corrects his published thesis, a librarian sends that back, and then approves
his second try:

    correct() {  # Submits a version that replaces $1, with any new title $2, and prints its id.
      deposit $abebe '{"title": "'"${2:-የጤፍ ምርት}"'", "author": "Abebe Kebede", "replaces": "'$1'"}' "$text"
    }

    second=$(correct $first)                          # It's held, and the catalog still has the first.
    as $head $url/deposits/$second/return --json '{"reason": "Cite chapter 2"}'
    as $abebe $url/deposits/$second                   # `returned`, with the reason in its `decision`
    third=$(correct $second)
    as $head -X POST $url/deposits/$third/approve
    curl -s -w '\n' $url/theses                       # just the third
    curl -s -w '\n' $url/deposits/$first/versions     # the first, with `replaced_by`, and the third

If he sends it again without `replaces`, it's held as a likely resubmission. A librarian can link it as
they approve it, so that it takes the published version's place too:

    fourth=$(deposit $abebe '{"title": "የጤፍ ምርት", "author": "Abebe Kebede"}' "$text")
    as $head $url/deposits/$fourth/approve --json '{"replaces": "'$third'"}'

- A member may have one version of a thesis `checking` or `held`. Submitting another gets 409
  `version_pending`.
- A `replaced` version leaves the catalog, but anyone can still see and download it. Its `replaced_by`
  is the version that's published now. `replaces` is shown only to a deposit's owner and librarians.
- Rejecting a replaced version hides it. Rejecting the published one brings back the one that was
  replaced most recently, if there is one.
- `POST /deposits` refuses to replace the caller's own draft with 409 `not_submitted`, and someone
  else's deposit with 403 or 404.
- A deposit that has `replaces` can be linked too, if none of its thesis's versions is published or
  replaced. All of them, and drafts that replace them, then join the other thesis. It keeps its own
  `replaces`, and the others keep their status and stay hidden.
- An approval refuses to link with 409 `already_linked` if one of its versions is public, and with 409
  `not_published` if the deposit that it names isn't published.

## Searching the catalog

`GET /theses` takes a `q` of up to 1,000 bytes. It's split into words as a text is, and a deposit
matches if each of them is somewhere inside a word of its title or author, in any letter case. Here
Abebe gives his thesis a new title, and it's still found by the old one:

    search() { curl -s -w '\n' -G $url/theses --data-urlencode "q=$1"; }
    search 'ጤፍ kebede'                                # the published version, since የጤፍ has ጤፍ in it
    as $head -X POST $url/deposits/$(correct $fourth 'Teff Yields')/approve
    search 'ምርት'                                      # "Teff Yields", with `found_as`

- A thesis is found by any one of its submitted versions that the caller may see, and is listed as its
  published version. If that doesn't match, `found_as` has the `id` and `title` of the latest that does.
- The order and the paging are the catalog's. Send the same `q` for each page.
- A `q` with no words lists the whole catalog.

## Routes

| Route | Who | What it does |
|-|-|-|
| `POST /join`, `POST /login` | anyone | Takes `name` and `password`, and returns a bearer `token` |
| `POST /logout` | members | Ends the session |
| `POST /deposits` | members | Starts a draft, with a `title`, an `author`, and for a new version the id of their submission that it `replaces` |
| `PUT /deposits/:id/text` | its owner | Takes the text as the body: UTF-8 with no zero byte, up to 4 MiB and 500,000 words |
| `PUT /deposits/:id/document?name=` | its owner | Takes the document as the body: any format, up to 100 MiB |
| `DELETE /deposits/:id` | its owner | Discards a draft |
| `POST /deposits/:id/submit` | its owner | Makes it final. It's `checking`, and then `published` or `held` |
| `GET /deposits/:id`, and its `/text` and `/document` | its owner, librarians once it's submitted, and anyone while it's published or replaced | Shows or downloads it |
| `GET /deposits/:id/report` | its owner and librarians | Has the overlap, and the sources and passages that the caller may see |
| `GET /deposits/:id/versions` | whoever may see it | Lists its thesis's submitted versions that the caller may see, oldest first |
| `GET /theses?q=` | anyone | Lists what's published, newest first, or just what `q` finds by title and author |
| `GET /deposits` | members | Lists their own deposits |
| `GET /reviews?finding=` | librarians | Lists what's held, oldest first, with any finding or just one |
| `POST /deposits/:id/approve` | librarians | Publishes a held deposit, in place of its thesis's published version. An optional body's `replaces` links it to a published deposit |
| `POST /deposits/:id/return` | librarians | Sends a held one back for correction, with a `reason`. It's then `returned` for good |
| `POST /deposits/:id/reject` | librarians | Rejects a held, published or replaced one for good, with a `reason` |
| `GET /declarations` | anyone | Lists the standard wording |
| `POST /declarations`, `DELETE /declarations/:id` | librarians | Adds a `text`, or withdraws one |
| `PUT /librarians/:name`, `DELETE /librarians/:name` | the head librarian | Appoints or dismisses a member |
| `GET /healthz` | anyone | Says whether the server is ready |

**Nothing checks who owns a name or an email address,** so the head librarian should ask the person
which account is theirs before appointing it. In a path, a name is percent-encoded, in any letter case.

Send a text or a document whole, as the body of one request. Any `Content-Range` gets 400, and the type
`multipart/form-data` gets 415, as does `application/json` for a text. The draft then stays as it was.

A list of deposits takes `limit`, and `from`, which is the `next` of the page before. A passage has
`in_deposit` and `in_source`, each with an `excerpt`, a `start` and an `end`. Those are **byte offsets
into the UTF-8 text**, and `end` is just past the last word. A report lists 1,000 passages at most:
first those from sources whose `is_own` is false, and then the student's own, each longest first.

## Settings and upgrades

The server listens on `HOST` (127.0.0.1) and `PORT` (8080), and keeps its data in the folder `DATA`
(data).

Data from an earlier build opens with no step by hand. If that build had other rules for words, its
index is dropped, and the next check first indexes every earlier submission again, at about 200,000
words a second. Deposits stay `checking` meanwhile. Going back to an earlier build takes a backup.

## Limits

**Copies that aren't caught**
- A copy isn't found if it's put in capitals, respelled (ሠ for ሰ), or has its accents stored in another
  way. Nor is one that's filled with invisible characters outside Unicode's category Cf, such as U+FE0F,
  or with rare apostrophes such as ʽ and ꞌ.
- A copy that arrives before its source stays published. The source is held instead, and only its report
  points to the copy.
- Nothing checks the text against the document. A librarian can reject a published deposit whose text
  turns out to be another.
- Declaring a common word such as "the" breaks up most passages, and can publish held copies.
- The earliest builds didn't record that a deposit was a librarian's. So a librarian's deposits from then
  count as one student's when they're checked again, and a copy among them is held as a resubmission.

**Holds and waits that aren't the student's fault**
- The same advisor or department in a declaration's blanks can make a passage, which can hold a text
  that has little else. So can a blank that's declared as a word, such as [name], and left empty. Declare
  blanks as ____.
- Tables of zeros or borders can cause a hold, since numbers and symbols such as + and | are words.
- Checks run one at a time, and a new declaration has every held deposit checked again. That can keep new
  deposits waiting for minutes.

**Hidden theses**
- A student's finding and percent count hidden sources, so they still tell a little about a held,
  returned or rejected thesis. A deposit that's padded to the edge of a percent shows whether any of
  its guesses at 8 words is right, though not which. With enough deposits, that narrows down to one.
- A run of words is traced to five sources, and a hidden one takes one of those places. So a student
  who deposits the same guesses six times finds the right one missing from their fifth copy's passages.
  A hidden source's passages can also push others out of the 1,000 that are listed. So a student who
  fills the list with their own passages can count the hidden ones.
- A dismissed librarian still owns what they deposited. They can read it and its report even once it's
  rejected, and can submit versions of it.

**Versions**
- A link can't be undone. If a librarian links the wrong deposit, rejecting it brings the earlier
  version back, but its owner can still submit versions of that thesis for review.
- Nothing makes a librarian link a copy. If they approve it without, the thesis is in the catalog twice,
  and two theses that are both there can't be joined.
- If two members each have a version waiting, the older one can be approved over the newer, with no
  warning.
- A student with 20 submissions can't send a correction, even one that a librarian asked for.

**Searches and downloads**
- A search reads the catalog until its page is full. One that finds nothing takes about 0.2 s for 50,000
  theses. Many of those at once slow down `GET /theses` for everyone, and nothing limits their rate.
- A search doesn't find a title with ligatures by its plain spelling, so "coffee" misses "Coﬀee".
- If a published version is rejected while a reader pages through a search or the catalog, the version
  that comes back may be on a later page, so they see that thesis twice.
- A download resumes only if its `ETag` is sent as `If-Range`, so `curl -C -` and `wget -c` can't resume.

**Accounts**
- Anyone who can reach the server may sign up, and only the head librarian's password can be reset. Each
  account may store 2,000 MiB of documents, and nothing limits the total.
- Junk that copies nothing is published unseen. A flood of it has to be rejected one deposit at a time,
  and no account can be closed.

## How sure it is

The numbers are those of the rules in NOTES.md. A deposit is *public* while it's published or replaced.
Otherwise it's *hidden* from everyone but its owner and, once it's submitted, the librarians.

What's "proved of any change" holds for every route and job, and is checked at each write as well. It
says nothing of data that was saved before the rule was added. All the proofs assume that the library's
store works as its authors say.

Several rules depend on these, which are only tested:
- **A check finds what was copied.** The proofs say that what it finds is real and is counted properly.
  They would still hold if it found nothing. The tests compare it with a slow model.
- The report that's saved is the one that the check made.
- Each route acts for the real caller, and sends the right JSON.
- A list has all that it should, in order.

**1. Passages are real**
- Proved: each passage has the same 8 or more words in the deposit's text and in an earlier
  submission's. Its offsets are those of its first and last words, and its excerpts quote the texts
  there. A reader is shown those same offsets and excerpts, for each source that they may see.
- Proved: a word is all that lies between two separators, less any formatting characters. It neither
  starts nor ends on one of those.
- Only tested: which characters are separators, and which are formatting characters.

**2. A word counts once**
- Proved: each shared word is counted once, however many sources have it. If a report has at most 1,000
  passages, the shared words are just the words in those. No word counts twice for one source either.
- Only tested: that each source's count is complete, and that the exact percent is right.
- Only tested: which words are borrowed, which is what tells a resubmission from shared passages. That
  takes crediting each word to its oldest source, and knowing which deposits are the same student's.

**3. Standard wording causes no hold**
- Proved: a check leaves out standard wording, as NOTES.md defines it, and nothing else. That includes
  all of a declaration that's quoted whole. Those words are in no passage, and aren't in the total. A
  finding other than `clear` takes a passage, and 15% or 3,000 of the other words.
- Proved of any change: a deposit is held only if its recorded overlap is heavy, or it has `replaces`.
- Only tested: that two students who fill in a declaration's ____ blanks differently share no passage,
  and that a new declaration has held deposits checked again, even through races and crashes.
- Not covered: blanks that two students fill in alike, or that are declared as words (see Limits).

**4. Only a librarian rejects**
- Proved of any change: only a librarian can reject or return a deposit, the decision names them, and
  it's final.
- Only tested: who gets the librarian's role, and that a librarian's valid decision is accepted.

**5. Heavy overlap waits, and stays private**
- Proved: a check that finds 15% or 3,000 of the words shared is never `clear`. One that finds 3,000
  borrowed words is `shared_passages`.
- Proved of any change: only a librarian can publish a deposit whose recorded overlap is heavy. Only
  the check can record an overlap or a report, only while the deposit is `checking` or `held`, and the
  two agree. package.stet lets no module but src/screening act as the check.
- Proved of any change: submissions enter the index in the order that they came, and never leave it. A
  deposit gets its overlap only once it and all the earlier ones have been indexed. What goes into the
  index for each text is only tested.
- Proved: asking for a hidden deposit, or its text, document or report, is refused just as if it didn't
  exist. A deposit that isn't hidden is always found.
- Proved: none of those four replies shows a student or a guest the details, text or report of a deposit
  that's hidden from them, even if it's a source that was public when their report was made. Nor do
  those about a public deposit tell anyone but its owner and the librarians how its check went.
- Proved: no list has a deposit that's hidden from its reader. Only a deposit's owner and the librarians
  see its overlap, decision or `replaces` there.
- Only tested: that the replies to writes, and the `next` of lists other than a history, give nothing
  away.
- Not covered: **a student's own finding and percent do depend on hidden texts,** so they can confirm a
  guess at one (see Limits). Nothing checks whether the time that a reply or a check takes gives
  anything away.

**6. A submission is kept and checked**
- Proved of any change: a submitted thesis has a text, and neither that nor its title, author, owner or
  the record of its document is ever changed or removed. Only its owner can touch a draft.
- Checked at each write, but not proved: a submission is saved with the job that will check it.
- Only tested: that the text and the document are saved as they were sent, that the document's file is
  kept, and that the check finishes. The tests include crashes, power losses, a full disk and races, and
  the largest text and document on the built server.

**7. Typing changes no overlap**
- Only tested: on random theses and declarations with any mix of formatting characters and the
  apostrophes that NOTES.md lists, and on every character in the category Cf.

**8. Earlier theses are still sources**
- Only tested, on a data folder that an earlier build wrote: that a copy of each of its theses gets
  the report that it would on a new server, that two are found through crashes and disk faults during
  the upgrade, and that checked deposits keep their findings.

**9. A student's report has no hidden source**
- Proved: a report shows no passage or entry for a source that's hidden from its reader, and a student's
  `passage_count` is the number that they're shown. Of the saved report, a student learns only the
  finding, the percent, the counted words, and the counts and passages of the sources that they may see.
- Proved: only a librarian gets an overlap's `shared_words` and `borrowed_words`, wherever it's shown.
- Not covered: a hidden source can push a visible one's passages out of the report (see Limits).

**10. Exactly one version is in the catalog**
- Proved of any change: every thesis with a public version has exactly one that's published. That holds
  from the start, on a new server or on data from before there were versions.
- Proved: no change parts a submission from the one that it replaces, so a link leaves none behind.
- Proved: a deposit has `replaced_by` just if it's replaced, and that's its thesis's published version.
- Only tested, also through races, crashes and disk faults: that a change is saved whole, that the
  catalog lists just what's published, which version comes back after a rejection, and that a valid
  correction, approval or link is accepted.
- Only tested: that a deposit from an earlier build can be linked.

**11. Only a librarian changes which version**
- Proved of any change: only a librarian can publish a deposit that has `replaces`, or change one that's
  public. With rule 10, nobody else can put a second version beside it either.
- Proved of any change: a deposit gets its `replaces` once. Either it's a new draft and names one of its
  owner's submissions, or a librarian is approving it and names a published deposit.
- Proved of any change: only a librarian can move a submission to another thesis. It has to be hidden,
  and the other thesis has to be in the catalog.

**12. Held and returned versions stay private**
- These are hidden deposits, so rules 5 and 9 cover them, with the same gaps.
- Proved: no page of a thesis's history shows that a hidden deposit exists, even by its `next` or by a
  refusal.
- Proved: only its owner and librarians are shown a deposit's `replaces`. By rule 11, that names the
  owner's own deposit or one that has been published, which is never held or returned afterward.
- Proved: a search never matches a version that's hidden from the caller. `found_as` has the id and
  title of a version of the same thesis that they may see.
- Only tested: the paging of a history.

**13. A search lists a thesis once, as its published version**
- Proved: a search for one or more words lists only published deposits, because it tests each one's
  status as it goes. By rule 10, a thesis has just one of those.
- Only tested, also in a race with decisions: that no deposit is listed twice. The paging is tested on
  examples.
- Not covered: a catalog that changes between two pages (see Limits).

**14. A thesis is found by its title**
- Proved: a title and an author match just if each word of `q` is inside one of their words, apart from
  letter case. So a title that has any words matches itself.
- Proved: a thesis matches just if one of its versions that the caller may see does. The version that's
  chosen is the published one if that matches, and otherwise the latest that does.
- Only tested: that the pages list all the theses that match and no others, with the right `found_as`,
  that a `q` with no words lists the catalog, and that any title is accepted as a `q`.

**15. The settings decide who is head librarian**
- Checked at each write, but not proved: only the member who is recorded as the head can be given that
  role, and no member's request can change that record. package.stet lets no module but src/head
  lower a head's role.
- Only tested: that a start records the member whom it names, and locks out earlier heads, passwords and
  sessions. The tests include random runs of starts, crashes, disk faults and an earlier build's data.

**16. A refused upload changes nothing**
- Only tested: on random texts and documents that are empty, or are sent in part, as a form or as JSON,
  and on texts in other encodings.

**17. Other people's passages come first**
- Proved: of the passages that a check finds, it lists the student's own only after all of those from
  other people's theses. If any word is borrowed, its first passage is from someone else's thesis.
- Only tested: that the longest come first, and which deposits are the same student's.
- Not covered: a report that an earlier build saved. Nor is a later thesis that has words from five
  older ones, even if those are the student's own, since a run is traced no further.

## The code

src/words, standard, matching, overlap and report compare texts, and know nothing of the server.
Nor does src/query, which matches a title and an author for the search in src/search.
src/holdings has the index, and src/screening the job that runs each check. src/state has the stored
data and its rules, and src/access says who may do what. src/head makes the head librarian at each start.
src/privacy and src/proofs/ have only proofs. The rest is routes and their replies.
