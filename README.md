# Thesis deposit overlap check

This is an HTTP thesis repository for a university whose students write in several languages. A student
uploads a document and its plain text, and the server compares the text with every earlier submission.
A thesis with little overlap is published at once. One with heavy overlap waits for a librarian, who
gets a report of the passages that it shares.

## A first deposit

Build the server and start it:

    stet build
    tmp/main

In another terminal, Abebe deposits a thesis. Then Bontu deposits one that has a sentence of his, with
other punctuation, and reads her report. This needs bash, curl 7.82 and Python 3.9, or later ones.

    url=127.0.0.1:8080
    field() { python3 -c "import json, sys; print(json.load(sys.stdin)['$1'])"; }
    join() { curl -s $url/join --json '{"name": "'$1'", "password": "teff and coffee"}' | field token; }
    as() { curl -s -w '\n' -H "Authorization: Bearer $1" "${@:2}"; }
    deposit() {  # Takes a token, the details and the text, and prints the deposit's id.
      id=$(as $1 $url/deposits --json "$2" | field id)
      as $1 -X PUT $url/deposits/$id/text --data-binary "$3" > /dev/null
      as $1 -X PUT "$url/deposits/$id/document?name=thesis.pdf" --data-binary '%PDF' > /dev/null
      as $1 -X POST $url/deposits/$id/submit | field id
      sleep 1  # The check runs in the background.
    }

    abebe=$(join abebe)
    bontu=$(join bontu)
    text='ጤፍ፡በኢትዮጵያ፡ውስጥ፡በስፋት፡የሚመረት፡የእህል፡ዓይነት፡ነው።'
    first=$(deposit $abebe '{"title": "የጤፍ ምርት", "author": "Abebe Kebede"}' "$text")
    copy=$(deposit $bontu '{"title": "Grains", "author": "Bontu Tola"}' "Chapter 1: ${text//፡/ }")
    as $bontu $url/deposits/$copy/report | python3 -m json.tool --no-ensure-ascii --indent 2

It prints this, with another id:

    {
      "overlap": {
        "finding": "shared_passages",
        "percent": 80,
        "counted_words": 10
      },
      "sources": [
        {
          "shared_words": 8,
          "is_own": false,
          "deposit": {
            "id": "06647caefd0df00e4448e6b21e769799",
            "title": "የጤፍ ምርት",
            "author": "Abebe Kebede",
            "status": "published"
          }
        }
      ],
      "passage_count": 1,
      "passages": [
        {
          "words": 8,
          "in_deposit": {
            "start": 11,
            "end": 108,
            "excerpt": "ጤፍ በኢትዮጵያ ውስጥ በስፋት የሚመረት የእህል ዓይነት ነው",
            "is_cut": false
          },
          "source_id": "06647caefd0df00e4448e6b21e769799",
          "in_source": {
            "start": 0,
            "end": 111,
            "excerpt": "ጤፍ፡በኢትዮጵያ፡ውስጥ፡በስፋት፡የሚመረት፡የእህል፡ዓይነት፡ነው",
            "is_cut": false
          }
        }
      ]
    }

Abebe's thesis is published. Eight of Bontu's ten words are his, so hers is held for review. To upload
real files, use `curl -T thesis.txt` in place of `-X PUT --data-binary`.

## How a deposit is checked

The check finds passages of 8 or more words in a row. It treats Ethiopic and other punctuation as
spaces, ignores formatting characters such as soft hyphens, and leaves out the standard declarations
that librarians supply. A number of words is heavy at 15% of the counted words, or at 3,000 words.

| Finding | When | The deposit is |
|-|-|-|
| `clear` | The number of its words that are in earlier submissions isn't heavy | published |
| `likely_resubmission` | At least half first appeared in the same student's deposits, and the number in other people's isn't heavy | held for review |
| `shared_passages` | Otherwise | held for review |

A deposit that `replaces` another is held for review whatever its finding.

## Reviewing deposits

Held deposits wait for a librarian, and a head librarian appoints those. To have one, stop the server
and start it with two settings:

    LIBRARIAN_NAME=head LIBRARIAN_PASSWORD='a long secret' tmp/main

The head can review too. Each example from here on goes on from the one before, in the same terminal.

    head=$(curl -s $url/login --json '{"name": "head", "password": "a long secret"}' | field token)
    as $head $url/reviews                             # Bontu's deposit
    as $head $url/deposits/$copy/reject --json '{"reason": "Chapter 1 is copied"}'

At each start, those two settings decide who the one head librarian is:
- The account that they name has that role and that password. It may be an existing member's. If it
  gains the role or its password changes, its earlier sessions end.
- Any other head becomes an ordinary member, and keeps their deposits. Other librarians stay.
- A start with the same settings, or with neither, changes nothing.
- If they can't be used, as with a password of under 8 characters, the server says why, changes no
  account and doesn't start.

## Correcting a thesis

Deposits that are linked by `replaces` or at an approval, directly or through others, are the versions
of one thesis. Here Abebe corrects his published thesis, a librarian sends that back, and then approves
his second try:

    correct() {  # Submits a version that replaces $1, with any new title $2, and prints its id.
      deposit $abebe '{"title": "'"${2:-የጤፍ ምርት}"'", "author": "Abebe Kebede", "replaces": "'$1'"}' "$text"
    }

    second=$(correct $first)                          # It's held, and the catalog still has the first.
    as $head $url/deposits/$second/return --json '{"reason": "Cite chapter 2"}'
    as $abebe $url/deposits/$second                   # `returned`, with the reason in its `decision`
    third=$(correct $second)
    as $head -X POST $url/deposits/$third/approve
    curl -s -w '\n' $url/theses                       # just the third
    curl -s -w '\n' $url/deposits/$first/versions     # the first, with `replaced_by`, and the third

If he sends it again without `replaces`, it's held as a likely resubmission. A librarian can link it as
they approve it, so that it takes the published version's place too:

    fourth=$(deposit $abebe '{"title": "የጤፍ ምርት", "author": "Abebe Kebede"}' "$text")
    as $head $url/deposits/$fourth/approve --json '{"replaces": "'$third'"}'

- A member may have one version of a thesis `checking` or `held`. Submitting another gets 409
  `version_pending`.
- A `replaced` version leaves the catalog, but anyone can still see and download it. Its `replaced_by`
  is the version that's published now. `replaces` is shown only to a deposit's owner and librarians.
- Rejecting a replaced version hides it. Rejecting the published one brings back the one that was
  replaced most recently, if there is one.
- `POST /deposits` refuses to replace the caller's own draft with 409 `not_submitted`, and someone
  else's deposit with 403 or 404.
- A deposit that has `replaces` can be linked too, if none of its thesis's versions is published or
  replaced. All of them, and drafts that replace them, then join the other thesis. It keeps its own
  `replaces`, and the others keep their status and stay hidden.
- An approval refuses to link with 409 `already_linked` if one of its versions is public, and with 409
  `not_published` if the deposit that it names isn't published.

## Searching the catalog

`GET /theses` takes a `q` of up to 1,000 bytes. It's split into words as a text is, and a deposit
matches if each of them is somewhere inside a word of its title or author, in any letter case. Here
Abebe gives his thesis a new title, and it's still found by the old one:

    search() { curl -s -w '\n' -G $url/theses --data-urlencode "q=$1"; }
    search 'ጤፍ kebede'                                # the published version, since የጤፍ has ጤፍ in it
    as $head -X POST $url/deposits/$(correct $fourth 'Teff Yields')/approve
    search 'ምርት'                                      # "Teff Yields", with `found_as`

- A thesis is found by any one of its submitted versions that the caller may see, and is listed as its
  published version. If that doesn't match, `found_as` has the `id` and `title` of the latest that does.
- The order and the paging are the catalog's. Send the same `q` for each page.
- A `q` with no words lists the whole catalog.

## Routes

| Route | Who | What it does |
|-|-|-|
| `POST /join`, `POST /login` | anyone | Takes `name` and `password`, and returns a bearer `token` |
| `POST /logout` | members | Ends the session |
| `POST /deposits` | members | Starts a draft, with a `title`, an `author`, and for a new version the id of their submission that it `replaces` |
| `PUT /deposits/:id/text` | its owner | Takes the text as the body: UTF-8 with no zero byte, up to 4 MiB and 500,000 words |
| `PUT /deposits/:id/document?name=` | its owner | Takes the document as the body: any format, up to 100 MiB |
| `DELETE /deposits/:id` | its owner | Discards a draft |
| `POST /deposits/:id/submit` | its owner | Makes it final. It's `checking`, and then `published` or `held` |
| `GET /deposits/:id`, and its `/text` and `/document` | its owner, librarians once it's submitted, and anyone while it's published or replaced | Shows or downloads it |
| `GET /deposits/:id/report` | its owner and librarians | Has the overlap, and the sources and passages that the caller may see |
| `GET /deposits/:id/versions` | whoever may see it | Lists its thesis's submitted versions that the caller may see, oldest first |
| `GET /theses?q=` | anyone | Lists what's published, newest first, or just what `q` finds by title and author |
| `GET /deposits` | members | Lists their own deposits |
| `GET /reviews?finding=` | librarians | Lists what's held, oldest first, with any finding or just one |
| `POST /deposits/:id/approve` | librarians | Publishes a held deposit, in place of its thesis's published version. An optional body's `replaces` links it to a published deposit |
| `POST /deposits/:id/return` | librarians | Sends a held one back for correction, with a `reason`. It's then `returned` for good |
| `POST /deposits/:id/reject` | librarians | Rejects a held, published or replaced one for good, with a `reason` |
| `GET /declarations` | anyone | Lists the standard wording |
| `POST /declarations`, `DELETE /declarations/:id` | librarians | Adds a `text`, or withdraws one |
| `PUT /librarians/:name`, `DELETE /librarians/:name` | the head librarian | Appoints or dismisses a member |
| `GET /healthz` | anyone | Says whether the server is ready |

**Nothing checks who owns a name or an email address,** so the head librarian should ask the person
which account is theirs before appointing it. In a path, a name is percent-encoded, in any letter case.

Send a text or a document whole, as the body of one request. Any `Content-Range` gets 400, and the type
`multipart/form-data` gets 415, as does `application/json` for a text. The draft then stays as it was.

A list of deposits takes `limit`, and `from`, which is the `next` of the page before. A passage has
`in_deposit` and `in_source`, each with an `excerpt`, a `start` and an `end`. Those are **byte offsets
into the UTF-8 text**, and `end` is just past the last word. A report lists 1,000 passages at most:
first those from sources whose `is_own` is false, and then the student's own, each longest first.

## Settings and upgrades

The server listens on `HOST` (127.0.0.1) and `PORT` (8080), and keeps its data in the folder `DATA`
(data).

Data from an earlier build opens with no step by hand. If that build had other rules for words, its
index is dropped, and the next check first indexes every earlier submission again, at about 200,000
words a second. Deposits stay `checking` meanwhile. Going back to an earlier build takes a backup.

## Limits

**Copies that aren't caught**
- A copy isn't found if it's put in capitals, respelled (ሠ for ሰ), or has its accents stored in another
  way. Nor is one that's filled with invisible characters outside Unicode's category Cf, such as U+FE0F,
  or with rare apostrophes such as ʽ and ꞌ.
- A copy that arrives before its source stays published. The source is held instead, and only its report
  points to the copy.
- Nothing checks the text against the document. A librarian can reject a published deposit whose text
  turns out to be another.
- Declaring a common word such as "the" breaks up most passages, and can publish held copies.
- The earliest builds didn't record that a deposit was a librarian's. So a librarian's deposits from then
  count as one student's when they're checked again, and a copy among them is held as a resubmission.

**Holds and waits that aren't the student's fault**
- The same advisor or department in a declaration's blanks can make a passage, which can hold a text
  that has little else. So can a blank that's declared as a word, such as [name], and left empty. Declare
  blanks as ____.
- Tables of zeros or borders can cause a hold, since numbers and symbols such as + and | are words.
- Checks run one at a time, and a new declaration has every held deposit checked again. That can keep new
  deposits waiting for minutes.

**Hidden theses**
- A student's finding and percent count hidden sources, so they still tell a little about a held,
  returned or rejected thesis. A deposit that's padded to the edge of a percent shows whether any of
  its guesses at 8 words is right, though not which. With enough deposits, that narrows down to one.
- A run of words is traced to five sources, and a hidden one takes one of those places. So a student
  who deposits the same guesses six times finds the right one missing from their fifth copy's passages.
  A hidden source's passages can also push others out of the 1,000 that are listed. So a student who
  fills the list with their own passages can count the hidden ones.
- A dismissed librarian still owns what they deposited. They can read it and its report even once it's
  rejected, and can submit versions of it.

**Versions**
- A link can't be undone. If a librarian links the wrong deposit, rejecting it brings the earlier
  version back, but its owner can still submit versions of that thesis for review.
- Nothing makes a librarian link a copy. If they approve it without, the thesis is in the catalog twice,
  and two theses that are both there can't be joined.
- If two members each have a version waiting, the older one can be approved over the newer, with no
  warning.
- A student with 20 submissions can't send a correction, even one that a librarian asked for.

**Searches and downloads**
- A search reads the catalog until its page is full. One that finds nothing takes about 0.2 s for 50,000
  theses. Many of those at once slow down `GET /theses` for everyone, and nothing limits their rate.
- A search doesn't find a title with ligatures by its plain spelling, so "coffee" misses "Coﬀee".
- If a published version is rejected while a reader pages through a search or the catalog, the version
  that comes back may be on a later page, so they see that thesis twice.
- A download resumes only if its `ETag` is sent as `If-Range`, so `curl -C -` and `wget -c` can't resume.

**Accounts**
- Anyone who can reach the server may sign up, and only the head librarian's password can be reset. Each
  account may store 2,000 MiB of documents, and nothing limits the total.
- Junk that copies nothing is published unseen. A flood of it has to be rejected one deposit at a time,
  and no account can be closed.

## How sure it is

The compiler proves some of the rules in NOTES.md for every input, and the rest are only tested. The
proofs assume that the library's store works as its authors say. Those about what may be saved cover
every route and job, but not data that was saved before the rule was added. A deposit is *public* while
it's published or replaced. Otherwise it's *hidden* from all but its owner and, once it's submitted, the
librarians.

**That a check finds what was copied is only tested,** against a slow model. The proofs would still hold
if it found nothing. It's also only tested that the saved report is the one that the check made, that
each route acts for the real caller and sends the right JSON, and that a list has all that it should, in
order.

**Passages and counts (rules 1 to 5).** It's proved that each passage has the same 8 or more words in
both texts, at the offsets that a reader is shown, and that each shared word counts once. Standard
wording, as NOTES.md defines it, is in no passage and no total, and a deposit is held only if its
recorded overlap is heavy or it has `replaces`. A check lists the student's own passages only after all
of those from other people's theses.

It's only tested which characters separate words or are ignored, and so that typing changes no overlap.
So are the exact percent, each source's full count, which words are borrowed, which deposits are the same
student's, and that the longest passages come first. So is that students who fill in a form differently
share no passage, and that a new declaration has held deposits checked again. Nothing covers blanks that
are filled in alike or declared as words, the order of a report that an earlier build saved, or a source
that comes after a run's five oldest, even if those are the student's own.

**Holds and decisions (rules 6 and 7).** It's proved that a check never calls 15% or 3,000 shared words
clear, and that only a librarian can publish a deposit whose recorded overlap is heavy. Only the check
records one, and only once every earlier submission has been indexed. Only a librarian can reject or
return a deposit, and that decision names them and is final. It's only tested what goes into the index,
who gets the librarian's role, and that a valid decision is accepted.

**Hidden deposits (rule 8).** It's proved that a hidden deposit, with its text, document and report, is
refused just as a missing one is. No list, search, history or report shows it to an outsider, and a
history's `next` doesn't depend on it. Only its owner and the librarians see a deposit's overlap,
decision or `replaces`, though that may name someone else's deposit that has since been rejected. Only
librarians see the exact totals. It's only tested that the replies to writes, and the `next` of the other
lists, give nothing away.

**A student's own finding and percent do depend on hidden texts,** and a hidden source can push visible
passages out of their report (see Limits). Nothing checks whether the time that a reply or a check takes
gives anything away.

**Submissions and upgrades (rules 9 and 10).** It's proved that only its owner can touch a draft, and that
a submission's text, details and record of its document are never changed or removed. Each write checks
that a submission is saved with the job that will check it, but that isn't proved. It's only tested that
uploads are saved as they were sent or change nothing, that a document's file is kept, and that a check
finishes. So is all that's said of an earlier build's data, on one folder that such a build wrote.

**Versions (rule 11).** It's proved that a thesis with a public version has exactly one that's published,
which is the one that `replaced_by` names, and that a link leaves no version behind. Only a librarian can
publish a new version, change a public one or move a submission to another thesis. It's only tested that
a change is saved whole, that the catalog lists just what's published, which version comes back after a
rejection, that a valid correction or link is accepted, and how a history is paged.

**Searches (rule 12).** It's proved that a search for one or more words lists only published deposits,
since it tests each one as it goes. A thesis matches just if a version that the caller may see has each
of the words, so a title with any words matches itself. It's only tested that the pages list each thesis
that matches once and no others, with the right `found_as`, that any title is accepted as a `q`, and that
a `q` with no words lists the catalog. Nothing covers a catalog that changes between two pages.

**The head librarian (rule 13).** None of this is proved. Each write checks that only the member who is
recorded as the head is given that role, and that no member's request changes that record. It's only
tested that a start records the member whom it names, and locks out earlier heads, passwords and sessions.

The tests include races, crashes, power losses and disk faults, and the largest text and document on the
built server. To run the proofs and the tests, which takes about 15 minutes:

    stet prove --thorough
    stet test --thorough --scripts

## The code

| In src/ | What's there |
|-|-|
| words, standard, matching, overlap, report, query | The comparing of texts and titles, which knows nothing of the server |
| deposit, state, rules/ | The stored data, and the rules that every change has to follow |
| access, roles, head | Who may do what, and the making of the head librarian at each start |
| holdings, screening | The index, and the job that runs each check |
| accounts, drafts, reading, review, declarations, lists, search, history | The routes |
| views, report_views | What the replies show |
| privacy, proofs/ | Only proofs |

Each .tests file covers one subject, and src/clients.tests has the helpers that they share. test/run.stet
runs the built server.
