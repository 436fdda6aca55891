// What a report says, and to whom.
import json
import server/scenarios { Reply }
import ./clients {
  approve, deposit, expect_one_passage, id_of, log_in, prose, reject, series, sign_up, start_draft,
}
import ./main { with_server }

with scenarios

test "a report pairs each passage's excerpts, with offsets into both texts" {
  with_server(() => {
    (head, ann, bo) = (log_in("head"), sign_up("ann"), sign_up("bo"))
    source_excerpt = "ጤፍ በኢትዮጵያ ውስጥ በስፋት የሚመረት፣ የእህል ዓይነት ነው"
    copied_excerpt = "ጤፍ፡በኢትዮጵያ፡ውስጥ፡በስፋት፡የሚመረት፡የእህል፡ዓይነት፡ነው"
    source = deposit(ann, "መግቢያ። {source_excerpt}። ሌላ")
    copied = deposit(bo, "One two: {copied_excerpt}።")

    report = head.get("{copied}/report")
    expect report.json_at("overlap")
      == `{"finding":"shared_passages","percent":80,"counted_words":10,"shared_words":8,"borrowed_words":8}`
    expect report.text_at("sources.0.deposit.title") == "Thesis of ann"
    expect report.int_at("passages.size") == 1
    expect report.text_at("passages.0.source_id") == id_of(source)
    for (side, start, excerpt) in [
      ("in_deposit", 9, copied_excerpt),
      ("in_source", 16, source_excerpt),
    ] {
      expect report.text_at("passages.0.{side}.excerpt") == excerpt
      expect report.int_at("passages.0.{side}.start") == start
      expect report.int_at("passages.0.{side}.end") == start + excerpt.size
    }
  })
}

test "an excerpt is cut at 2,000 bytes, but its offsets cover the whole passage" {
  with_server(() => {
    (bontu, chaltu, text) = (sign_up("bontu"), sign_up("chaltu"), series("w", 1_000))
    _ = deposit(sign_up("abebe"), text)
    long = bontu.get("{deposit(bontu, text)}/report")
    expect_one_passage(long, ours: (0, 4_892), theirs: (0, 4_892))
    expect long.int_at("passages.0.words") == 1_000

    short = chaltu.get("{deposit(chaltu, series("w", 8))}/report")
    expect_one_passage(short, ours: (0, 23), theirs: (0, 23))
    for side in ["passages.0.in_deposit", "passages.0.in_source"] {
      expect long.text_at("{side}.excerpt") == text[..2_000]
      expect short.text_at("{side}.excerpt") == series("w", 8)
      expect long.json_at("{side}.is_cut") == "true" and short.json_at("{side}.is_cut") == "false"
    }
  })
}

test "a report is for its depositor and the librarians, and hides someone else's held source" {
  with_server(() => {
    (head, ann, bo, cy) = (log_in("head"), sign_up("ann"), sign_up("bo"), sign_up("cy"))
    published = deposit(ann, prose("teff", 20))
    expect bo.get("{published}/report").status() == 403
      and not bo.get(published).contains("overlap")
    expect ann.get("{start_draft(ann)}/report").text_at("error") == "not_checked"
    expect head.get(start_draft(ann)).status() == 404

    held = deposit(bo, prose("teff", 20) + prose("coffee", 20))
    copied = deposit(cy, prose("coffee", 20))
    expect head.get("{copied}/report").contains(id_of(held))
    own = cy.get("{copied}/report")
    expect own.int_at("overlap.percent") == 100 and own.int_at("passages.size") == 0
    for secret in [id_of(held), "Thesis of bo", "in_source"] { expect not own.contains(secret) }
  })
}

test "a student sees another's source only while it's public, whatever it was at the check" {
  with_server(() => {
    (head, ann, bo, cy) = (log_in("head"), sign_up("ann"), sign_up("bo"), sign_up("cy"))
    published = deposit(ann, prose("teff", 20))
    held = deposit(bo, prose("teff", 20) + prose("coffee", 20))
    report = "{deposit(cy, prose("teff", 10) + prose("coffee", 20))}/report"
    expect shown_sources(cy.get(report)) == [published]

    expect approve(head, held).status() == 200
    expect shown_sources(cy.get(report)) == [published, held]
    expect reject(head, published).status() == 200
    expect shown_sources(cy.get(report)) == [held]
    expect reject(head, held).status() == 200
    for secret in [id_of(published), id_of(held), "Thesis of", "in_source", "rejected"] {
      expect not cy.get(report).contains(secret)
    }

    expect cy.get(report).int_at("overlap.percent") == 100
    expect head.get(report).int_at("overlap.shared_words") == 30
    expect shown_sources(head.get(report)) == [published, held]
  })
}

// Returns the paths of the sources that a report names, which its passages have to name too.
fn shown_sources(reply: Reply) -> List<Text> {
  report = json.parse(reply.body)
  ids = report.at("sources").items().map(source => source.at("deposit").at("id").text())
  quoted = Set.of(report.at("passages").items().map(passage => passage.at("source_id").text()))
  for passage in report.at("passages").items() {
    expect not passage.at("in_source").at("excerpt").text().is_empty()
  }

  expect quoted == Set.of(ids)
  ids.map(id => "/deposits/{id}")
}
