import json
import ./corpus { Corpus }
import ./generated { any_catalog, with_odd_names }
import ./review
import ./samples { corpus_of, open, work }
import ./survey { Problem }

// Returns the items under a heading, each with the lines that are indented below it.
fn items_under(report: Str, heading: Str) -> List<(Text, List<Text>)> {
  lines = report.lines()
  var items = List<(Text, List<Text>)>()
  if lines.has("{heading}: none") { return items }
  start = lines.find("{heading}:") else panic("the report has no {heading}")
  for line in lines[start + 1..] {
    item = line.strip_prefix("  ") else break
    if item.strip_prefix("  ") is some(detail) {
      items[items.size - 1].1.push(detail)
    } else {
      items.push((item, []))
    }
  }

  items
}

// Cuts a line at the first separator that isn't inside quotes.
fn cut_at(line: Str, separator: Str) -> (Text, Text?) {
  var is_quoted = false, is_escaped = false
  for at, byte in line.bytes {
    if not is_quoted and line.bytes[at..].starts_with(separator) {
      return (line[..at], line[at + separator.size..])
    }

    if byte == '"' and not is_escaped { is_quoted = not is_quoted }
    is_escaped = is_quoted and byte == '\\' and not is_escaped
  }

  (line, none)
}

fn split_at(line: Str, separator: Str) -> (Text, Text) {
  (before, some(after)) = cut_at(line, separator) else panic("no '{separator}' in '{line}'")
  (before, after)
}

fn read_name(text: Str) -> Text { json.unquote(text) else text }

fn read_names(text: Str) -> List<Text> {
  (first, rest) = cut_at(text, ", ")
  [read_name(first)] + if rest is some(others) { read_names(others) } else { [] }
}

fn read_version(text: Str) -> Version {
  id = text.strip_suffix(" (in translation)") else return Version { work: read_name(text) }
  Version { work: read_name(id), is_translated: true }
}

fn read_reason(text: Str) -> Reason {
  problem = Problem.all.first_where(each => text.ends_with(" {each.description}"))
    else panic("'{text}' isn't a reason")
  blamed = read_version(text.trim_suffix(" {problem.description}"))
  Reason { work: blamed.work, is_translated: blamed.is_translated, problem }
}

fn expect_decision(heading: Str, details: [Text], decision: Decision) {
  (document, verdict) = split_at(heading, ": ")
  expect read_name(document) == decision.document
  match decision.verdict {
    :admit => expect verdict == "admit"
    :admit_without(removals) => expect verdict.starts_with("admit with {removals.size} passage")
    :exclude(reason) => expect read_reason(split_at(verdict, "exclude, since ").1) == reason
  }

  var removed = List<(Text, Version, Reason)>(), used = List<(Version, List<Text>, List<Text>)>()
  for line in details {
    if line.strip_prefix("remove ") is some(removal) {
      (passage, rest) = split_at(removal, " from ")
      expect passage.starts_with("\"")
      (within, reason) = split_at(rest, ", since ")
      removed.push((read_name(passage), read_version(within), read_reason(reason)))
    } else {
      (text, terms) = split_at(split_at(line, "use ").1, " under ")
      (licenses, refs) = cut_at(terms, " by grant ")
      used.push(
        (
          read_version(text),
          licenses.split_text(" AND ").map(name => "{name}"),
          if refs is some(listed) { read_names(listed) } else { [] },
        )
      )
    }
  }

  expect removed
    == decision.verdict.removals().map(each => (each.passage, each.within, each.reason))
  expect used == decision.retained.map(kept => (kept.text, kept.licenses, kept.grants))
}

fn expect_petition(heading: Str, details: [Text], petition: Petition) {
  (subject, wish) = split_at(heading, ": ")
  (id, owner) = cut_at(subject, " ")
  expect read_name(id) == petition.request.work
  expect owner == petition.source.map(source => "({source})")
  expect details.size == 1 and details[0].starts_with("for ")
  expect read_names(split_at(details[0], "for ").1) == petition.documents

  match petition.request.ask {
    :listing => expect wish == "find this work, and add it to the catalog"
    :terms => expect wish == "find out its terms"
    :license_entry(name) => expect wish.starts_with("add {name} ")
    :exception(gap) => {
      (wishes, license) = split_at(wish, ", as an exception to ")
      expect names_after(wishes, "permit") == gap.missing_permissions
      expect names_after(wishes, "waive") == gap.unmet_obligations
      expect license == gap.license
    }
  }
}

fn names_after(wishes: Str, verb: Str) -> List<Text> {
  (_, some(rest)) = cut_at(wishes, " {verb} ") else return []
  read_names(cut_at(rest, " and ").0)
}

test "all that was decided can be read back from the report, and nothing else" (seed: u64) {
  given = any_catalog(seed, each(0..3))
  corpus = Corpus(each(given, with_odd_names(given, seed)))
  reviewed = review.of_edition(corpus, corpus.editions[0])
  report = as_text(reviewed)

  documents = items_under(report, "Documents")
  expect documents.size == reviewed.decisions.size
  for at, (heading, details) in documents {
    expect_decision(heading, details, reviewed.decisions[at])
  }

  expect items_under(report, "Attribution")
    == reviewed.attributions.map(source => (source, List<Text>()))

  petitions = items_under(report, "Worth requesting")
  expect petitions.size == reviewed.requests.size
  for at, (heading, details) in petitions {
    expect_petition(heading, details, reviewed.requests[at])
  }
}

test "an edition with no documents says so in each section" {
  expect as_text(review.of_edition(corpus_of([]), open))
    == "Edition: open\n\nDocuments: none\n\nAttribution: none\n\nWorth requesting: none\n"
}

test "a line break in a passage's name can't hide its removal" {
  report = as_text(review.of_edition(corpus_of([work("a", "BY", ["x\n\ny"])]), open))
  expect items_under(report, "Documents")[0].1
    == [`remove "from x\n\ny" from a, since "x\n\ny" has unknown terms`, "use a under BY"]
}

test "a work's id can't pass for another work in translation" {
  lookalike = "poem (in translation)"
  document = work("a", "BY", [lookalike], translates: "poem")
  in_original = corpus_of([document], [work("poem", "BY", ["lost"]), work(lookalike, "BY")])
  in_lookalike = corpus_of([document], [work("poem", "BY"), work(lookalike, "BY", ["lost"])])
  removals = [in_original, in_lookalike].map(corpus => {
    items_under(as_text(review.of_edition(corpus, open)), "Documents")[0].1[0]
  })

  expect split_at(removals[0], ", since ").0 != split_at(removals[1], ", since ").0
}

test "an id that starts with spaces can't put its lines under another document" {
  corpus = corpus_of([work("a", "BY"), work("  b", "BY", ["lost"])])
  documents = items_under(as_text(review.of_edition(corpus, open)), "Documents")
  expect documents[0] == ("a: admit", ["use a under BY"])
}

test "what quoting leaves in can't break a line or turn it around" {
  report = as_text(review.of_edition(corpus_of([work("a\u{2028}\u{202e}", "")]), open))
  expect report.contains("\n  \"a\u{fffd}\u{fffd}\": exclude")
}

test "a name that ends in punctuation is quoted, but a DOI isn't" {
  expect names_text(["f:", "f,", "", "doi:10.1000/182"]) == `"f:", "f,", "", doi:10.1000/182`
}

test "a work that's admitted is only blamed for what goes wrong in translation" {
  works = [work("a", "BY", translates: "poem"), work("poem", each("ND", "UNCUT"), ["motto"])]
  report = as_text(review.of_edition(corpus_of(works, [work("motto", "ND")]), open))
  documents = items_under(report, "Documents")
  expect documents[0].0.starts_with("a: exclude, since poem (in translation) ")
  expect documents[1].0 == "poem: admit"
}
