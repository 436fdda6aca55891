// Putting a draft together and submitting it, uploads that are begun and never finished, and texts
// that are garbled or aren't sent whole.
import json
import server/scenarios { TestClient, anonymous, close, kill, start, wait, write }
import ./clients { complete_draft, log_in, post_draft, series, sign_up, start_draft }
import ./main { with_server }

with scenarios

test "a student who has signed in can start a deposit" {
  with_server(() => {
    (ann, body) = (sign_up("ann"), `{"title":"የጤፍ ምርት","author":"Ann"}`)
    expect ann.post("/deposits", body).text_at("title") == "የጤፍ ምርት"
    expect ann.post("/deposits", `{"title":" ","author":"Ann"}`).status() == 400
    expect anonymous().post("/deposits", body).status() == 401
  })
}

test "a draft's text and document come back as they were sent, even after a crash" {
  with_server(() => {
    ann = sign_up("ann")
    path = complete_draft(ann, "\u{feff}ጤፍ፡ነው።\r\n")
    expect ann.call_with_bytes("PUT", "{path}/document?name=teff.pdf", [0, 255]).status() == 200

    kill()
    start([])
    expect ann.get(path).int_at("word_count") == 2
    expect ann.get("{path}/text").body == "\u{feff}ጤፍ፡ነው።\r\n"
    download = ann.get("{path}/document")
    expect download.bytes() == [0, 255]
      and download.header("content-disposition").contains("teff.pdf")
  })
}

test "only its owner can see, change or discard a draft" {
  with_server(() => {
    (ann, bo) = (sign_up("ann"), sign_up("bo"))
    path = complete_draft(ann, "teff")
    for part in ["/text", "/document"] {
      expect bo.put(path + part, "mine", :text).status() == 404
      expect bo.get(path + part).status() == 404 and anonymous().get(path + part).status() == 404
    }

    expect bo.delete(path).status() == 404
    expect ann.delete(path).status() == 204
    expect ann.get(path).status() == 404
  })
}

test "a draft is submitted once it has both parts, and then can't be changed" {
  with_server(() => {
    ann = sign_up("ann")
    half = start_draft(ann)
    expect ann.put("{half}/{each("text", "document")}", "teff", :text).status() == 200
    expect ann.post("{half}/submit", "").text_at("error") == "incomplete"

    path = complete_draft(ann, "teff")
    expect sign_up("bo").post("{path}/submit", "").status() == 404
    expect ann.post("{path}/submit", "").text_at("status") == "checking"
    for reply in [
      ann.post("{path}/submit", ""),
      ann.put("{path}/text", "barley", :text),
      ann.put("{path}/document", "barley", :text),
      ann.delete(path),
    ] {
      expect reply.text_at("error") == "submitted"
    }
  })
}

test "a student has at most 20 deposits, and a librarian may have more" {
  with_server(() => {
    (head, ann, body) = (log_in("head"), sign_up("ann"), `{"title":"Teff","author":"Ann"}`)
    for _ in 0..20 { _ = (start_draft(ann), start_draft(head)) }
    expect ann.post("/deposits", body).text_at("error") == "too_many_deposits"
    expect head.post("/deposits", body).status() == 201
  })
}

test "a title or an author may have 1,000 bytes" {
  with_server(() => {
    ann = sign_up("ann")
    for (size, status) in [(1_000, 201), (1_001, 400)] {
      expect post_draft(ann, title: "x".repeat(size)).status() == status
      expect post_draft(ann, author: "x".repeat(size), title: "Teff").status() == status
    }
  })
}

test "a student with 20 drafts can start another once they've discarded one" {
  with_server(() => {
    ann = sign_up("ann")
    paths = List.filled_by(20, _ => start_draft(ann))
    refused = post_draft(ann)
    expect refused.status() == 409 and refused.text_at("error") == "too_many_deposits"
    expect ann.delete(paths[0]).status() == 204 and post_draft(ann).status() == 201
  })
}

test "a document has a default name and a hash, and its download resumes only with If-Range" {
  with_server(() => {
    ann = sign_up("ann")
    path = "{start_draft(ann)}/document"
    saved = ann.put(path, "0123456789", :text)
    expect saved.text_at("document.name") == "thesis" and saved.int_at("document.bytes") == 10
    expect saved.text_at("document.sha256")
      == "84d89877f0d4041efb6bf91a16f0248f2fd573e6af05c19f96bedb9f882f7882"

    resuming = ann.with_header("range", "bytes=4-")
    whole = resuming.get(path)
    expect whole.status() == 200 and whole.body == "0123456789"
    rest = resuming.with_header("if-range", whole.header("etag")).get(path)
    expect rest.status() == 206 and rest.body == "456789"
  })
}

// The start of a PUT whose body has `size` bytes. It has these headers and no others, but for those
// that every request needs.
fn start_of_put(client: TestClient, path: Str, size: Int, headers: [(Text, Text)] = []) -> Text {
  lines = (client.headers + headers).map(((name, value)) => "{name}: {value}\r\n").join("")
  "PUT {path} HTTP/1.1\r\nhost: 127.0.0.1\r\ncontent-length: {size}\r\n{lines}\r\n"
}

// Begins to upload the largest document, on a connection that stays open. Returns whether the
// server is waiting for the rest of it.
fn begin_upload(client: TestClient, path: Str, connection: Str) -> Bool {
  reply = write(connection, start_of_put(client, "{path}/document", 100 << 20) + "%PDF", 100ms)[0]
  if reply.end is :gave_up { return true }

  expect reply.status() == 503
  false
}

test "a student can't fill the disk with unfinished uploads to one draft" {
  with_server(() => {
    ann = sign_up("ann")
    path = start_draft(ann)
    for i in 0..30 { expect begin_upload(ann, path, "upload {i}") == (i < 20) }
  })
}

type Burst = Int where 1 <= it <= 20
type Step = begin(Burst) | hang_up | start_another | discard_and_start_another
type Steps = List<Step> where it.size <= 10

test "however a student goes about it, 20 of the largest uploads may be unfinished, and no more" (
  steps: Steps,
) {
  set_time_limit(5m)
  expect_bounded(steps)
}

test "discarding a draft makes no room for more uploads, but hanging up does" {
  expect_bounded([:discard_and_start_another, :begin(1), :hang_up, :start_another, :hang_up])
}

fn expect_bounded(steps: [Step]) {
  with_server(() => {
    (ann, bo) = (sign_up("ann"), sign_up("bo"))
    var path = start_draft(ann), unfinished = List<Text>(), begun = 0

    // Whatever steps are drawn, these reach the limit before them and try to pass it after them.
    for step in [Step.begin(20)] + steps + [Step.begin(20)] {
      match step {
        :begin(count) => for _ in 0..count {
          begun += 1
          is_accepted = begin_upload(ann, path, "upload {begun}")
          expect is_accepted == (unfinished.size < 20)
          if is_accepted { unfinished.push("upload {begun}") }
        }
        :hang_up => if unfinished.pop() is some(connection) {
          close(connection)
          wait(100ms)
        }
        :start_another => path = start_draft(ann)
        :discard_and_start_another => {
          expect ann.delete(path).status() == 204
          path = start_draft(ann)
        }
      }
    }

    _ = complete_draft(bo, "teff")  // Nobody else is held up.
  })
}

test "a librarian may upload more of the back catalog than a student may deposit" {
  with_server(() => {
    head = log_in("head")
    for i in 0..30 { expect begin_upload(head, start_draft(head), "upload {i}") }
  })
}

fn put_with(client: TestClient, path: Str, headers: [(Text, Text)], body: Str) -> scenarios.Reply {
  reply = write("upload", start_of_put(client, path, body.size, headers) + body, 1s)[0]
  close("upload")
  reply
}

fn as_form(text: Str) -> Text {
  "--b\r\nContent-Disposition: form-data; name=\"f\"\r\n\r\n{text}\r\n--b--\r\n"
}

test "a part of a text, a form or JSON is refused, and the draft keeps its text" {
  with_server(() => {
    (ann, text) = (sign_up("ann"), series("w", 1_000))
    path = complete_draft(ann, series("a", 10))
    for (from, until) in [(0, 4_000), (4_000, 4_892), (0, 4_892)] {
      range = "bytes {from}-{until - 1}/4892"
      expect put_with(ann, "{path}/text", [("Content-Range", range)], text[from..until]).status()
        == 400
    }

    for (content_type, body) in [
      ("multipart/form-data; boundary=b", as_form(text)),
      ("application/json; charset=utf-8", `{"text": "w1 w2"}`),
    ] {
      expect put_with(ann, "{path}/text", [("Content-Type", content_type)], body).status() == 415
    }

    expect ann.get("{path}/text").body == series("a", 10)
    expect ann.get(path).int_at("word_count") == 10

    for reply in [
      ann.put("{path}/text", text, :text),
      ann.put("{path}/text", text, :form),
      put_with(ann, "{path}/text", [], text),
    ] {
      expect reply.status() == 200 and reply.int_at("word_count") == 1_000
    }
  })
}

// What a client may say that it's sending, and what the body is then.
type Packing = bare | form | json

table ContentType | header: Str?                        | packing: Packing {
  missing         | none                                | :bare
  plain           | "text/plain; charset=utf-8"         | :bare
  bytes           | "application/octet-stream"          | :bare
  curl_default    | "application/x-www-form-urlencoded" | :bare
  look_alike      | "text/plain; was=multipart-json"    | :bare
  form            | "multipart/form-data; boundary=b"   | :form
  capital_form    | "Multipart/Form-Data;boundary=b"    | :form
  json            | "application/json"                  | :json
  spaced_json     | "APPLICATION/JSON ; charset=utf-8"  | :json
}

table Range | header: Str {
  first     | "bytes 0-3/*"
  rest      | "bytes 4-99/100"
  other     | "words 1-2/2"
  empty     | ""
}

type Part = text | document
data Sending { part: Part, content_type: ContentType, range: Range?, word_count: u8 }
type Sendings = List<Sending> where it.size <= 10

// A document may be in any format, and so may be JSON.
fn Sending.expected_status(self) -> Int {
  if @range is not none { return 400 }
  match (@content_type.packing, @part) {
    (:form, _) | (:json, :text) => 415
    else => if @word_count == 0 and @content_type.packing is :bare { 400 } else { 200 }
  }
}

fn contents_of(client: TestClient, path: Str) -> List<Text> {
  ["", "/text", "/document"].map(part => client.get(path + part).body)
}

test "however an upload is sent, it's saved whole or it leaves the draft as it was" (
  sendings: Sendings,
) {
  with_server(() => {
    ann = sign_up("ann")
    path = complete_draft(ann, "one")
    for sending in sendings {
      var headers = List<(Text, Text)>()
      if sending.content_type.header is some(value) { headers.push(("content-type", value)) }
      if sending.range is some(range) { headers.push(("content-range", range.header)) }
      text = series("ጤፍ", sending.word_count)
      body = match sending.content_type.packing {
        :bare => text
        :form => as_form(text)
        :json => json.object().put("text", text).finish()
      }

      (before, target) = (contents_of(ann, path), "{path}/{sending.part.name}")
      status = put_with(ann, target, headers, body).status()
      expect status == sending.expected_status()
      if status == 200 {
        expect ann.get(target).body == body
      } else {
        expect contents_of(ann, path) == before
      }
    }
  })
}

test "an unusable text or document is refused" {
  with_server(() => {
    ann = sign_up("ann")
    path = start_draft(ann)
    expect ann.call_with_bytes("PUT", "{path}/text", [255, 254]).text_at("error") == "not_utf8"
    expect ann.put("{path}/text", " ።። ", :text).text_at("error") == "no_words"
    expect ann.put("{path}/text", "a ".repeat(500_001), :text).text_at("error") == "too_many_words"
    expect ann.put("{path}/document", "", :text).text_at("error") == "empty_document"
    for part in ["text", "document"] { expect ann.get("{path}/{part}").status() == 404 }
  })
}

test "English in UTF-16 with no byte order mark is refused, and the draft keeps its text" {
  with_server(() => {
    ann = sign_up("ann")
    path = complete_draft(ann, "one two three")
    garbled = "hello there".bytes.flat_map(byte => [byte, 0])
    reply = ann.call_with_bytes("PUT", "{path}/text", garbled)
    expect reply.status() == 400 and reply.text_at("error") == "not_utf8"
    expect ann.get(path).int_at("word_count") == 3
    expect ann.get("{path}/text").body == "one two three"
  })
}

// How a text may be saved: the bytes that each character takes, or none for UTF-8, and their order.
table Encoding | width: Size? | is_big_endian: Bool {
  utf8         | none         | false
  utf16_le     | 2            | false
  utf16_be     | 2            | true
  utf32_le     | 4            | false
  utf32_be     | 4            | true
}

fn Encoding.bytes_of(self, text: Str) -> List<u8> {
  width = @width else return copy text.bytes
  text.char_list().flat_map(character => {
    unit = copy u32(Int(character)).le_bytes()[..width]
    if @is_big_endian { unit.reversed() } else { unit }
  })
}

table Piece  | text: Str {
  latin      | "teff"
  ethiopic   | "ጤፍ"
  accented   | "é"
  page_break | "\u{c}"
  zero       | "\u{0}"
}

data Upload { encoding: Encoding, before: List<Piece>, after: List<Piece> }
type Uploads = List<Upload> where it.size <= 10

test "a draft takes any text in UTF-8 with no zero byte, and keeps it through all the others" (
  uploads: Uploads,
) {
  with_server(() => {
    ann = sign_up("ann")
    path = complete_draft(ann, "one")
    var kept = "one"
    for upload in uploads {
      text =
        [upload.before, upload.after].map(side => side.map(piece => piece.text).join("")).join("a")
      reply = ann.call_with_bytes("PUT", "{path}/text", upload.encoding.bytes_of(text))
      if upload.encoding is :utf8 and not (upload.before + upload.after).has(:zero) {
        expect reply.status() == 200
        kept = text
      } else {
        expect reply.status() == 400 and reply.text_at("error") == "not_utf8"
      }

      expect ann.get("{path}/text").body == kept
    }
  })
}
