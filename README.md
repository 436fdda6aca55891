# Thesis deposit overlap check

An HTTP thesis repository. A student uploads a document and its plain text, and the server compares
the text with every earlier submission. It finds passages of 8 or more words in a row, treats Ethiopic
and other punctuation as spaces, and leaves out the standard declarations that librarians supply.

| Finding | When | The deposit is |
|-|-|-|
| `clear` | Under 15% of its words are in earlier submissions | published |
| `likely_resubmission` | At least half first appeared in the same student's deposits, and under 15% in other people's | held for review |
| `shared_passages` | Otherwise | held for review |

## Running it

    stet build
    LIBRARIAN_NAME=head LIBRARIAN_PASSWORD='a long secret' tmp/main

Those two settings create the head librarian. It listens on `HOST` (127.0.0.1) and `PORT` (8080), and
keeps its data in the folder `DATA` (data). This deposits the same thesis twice, and reads the report:

    url=127.0.0.1:8080
    field() { python3 -c "import json, sys; print(json.load(sys.stdin)['$1'])"; }
    token=$(curl -s $url/join --json '{"name": "abebe", "password": "teff and coffee"}' | field token)
    api() { curl -s -w '\n' -H "Authorization: Bearer $token" "$@"; }

    echo 'ጤፍ፡በኢትዮጵያ፡ውስጥ፡በስፋት፡የሚመረት፡የእህል፡ዓይነት፡ነው።' > thesis.txt
    echo '%PDF' > thesis.pdf
    for try in 1 2; do
      id=$(api $url/deposits --json '{"title": "የጤፍ ምርት", "author": "Abebe Kebede"}' | field id)
      api -T thesis.txt $url/deposits/$id/text
      api -T thesis.pdf "$url/deposits/$id/document?name=thesis.pdf"
      api -X POST $url/deposits/$id/submit
    done
    sleep 1
    api $url/deposits/$id/report

## Routes

| Route | Who | What it does |
|-|-|-|
| `POST /join`, `POST /login` | anyone | Takes `name` and `password`, and returns a bearer `token` |
| `POST /logout` | members | Ends the session |
| `POST /deposits` | members | Starts a draft, with a `title` and an `author` |
| `PUT /deposits/:id/text` | its owner | Takes the text as the body: UTF-8, up to 4 MiB and 500,000 words |
| `PUT /deposits/:id/document?name=` | its owner | Takes the document as the body: any format, up to 100 MiB |
| `DELETE /deposits/:id` | its owner | Discards a draft |
| `POST /deposits/:id/submit` | its owner | Makes it final. It's `checking`, and then `published` or `held` |
| `GET /deposits/:id`, and its `/text` and `/document` | its owner, librarians once it's submitted, and anyone while it's published | Shows or downloads it |
| `GET /deposits/:id/report` | its owner and librarians | Has the overlap, the sources and the passages |
| `GET /theses` | anyone | Lists what's published, newest first |
| `GET /deposits` | members | Lists their own deposits |
| `GET /reviews?finding=` | librarians | Lists what's held, oldest first, with any finding or just one |
| `POST /deposits/:id/approve` | librarians | Publishes a held deposit |
| `POST /deposits/:id/reject` | librarians | Rejects a held or published one for good, with a `reason` |
| `GET /declarations` | anyone | Lists the standard wording |
| `POST /declarations`, `DELETE /declarations/:id` | librarians | Adds a `text`, or withdraws one |
| `PUT /librarians/:name`, `DELETE /librarians/:name` | the head librarian | Appoints or dismisses a member |
| `GET /healthz` | anyone | Says whether the server is ready |

A list of deposits takes `limit`, and `from`, which is the `next` of the page before. A passage has
`in_deposit` and `in_source`, each with an `excerpt`, a `start` and an `end`. Those are **byte offsets
into the UTF-8 text**, and `end` is just past the last word.

## How sure it is

Proved:
- A text's words are its whole runs of characters between separators. Which characters are separators
  is only tested.
- Each passage that a comparison records has the same words in both texts, whatever the index says.
  Its offsets are those of its first and last words, and its excerpts quote the texts there.
- A word counts once, however many sources match it.
- Words that are marked as standard wording are never counted. A finding other than `clear` takes at
  least 15% of the other words, and no deposit is held without one. Recognizing the wording is only
  tested.
- No route or job can reject a deposit, or publish one whose recorded overlap is heavy, unless a
  librarian asked. None can change or remove a submitted thesis, or touch another member's draft.
  These are checked at every write as well.
- The lookup behind showing and downloading gives someone who's neither the owner nor a librarian
  only a published deposit. That every route uses it is only tested.

Only tested:
- That the index finds every shared word and credits it to its oldest source, against a slow model.
- That a comparison is given the right texts, and that its report is stored and sent as it was made.
- That a submission is kept and checked through crashes, power losses, a full disk and races.
- The largest text and document, on the built server.

## The code

src/words, standard, matching, overlap and report compare texts, and know nothing of the server.
src/holdings has the index, and src/screening the job that runs each check. src/state has the stored
data and its rules, and src/access says who may do what. The rest is routes and their replies.
