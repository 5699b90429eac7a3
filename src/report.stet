// An edition's review, written for people to read.
import json
import printf { replace_control_chars }
import ./admission { Decision, Removal }
import ./contents { Version }
import ./requests { Ask }
import ./review { Petition, Review }
import ./survey { Reason, Retained }

pub fn as_text(review: Review) -> Text {
  spec shown = result.parts('\n')

  claim every source in review.attributions { shown.has(replace_control_chars(indented(source))) }
  claim every decision in review.decisions {
    shown.has(replace_control_chars(indented(verdict_line(decision))))
      and every removal in decision.verdict.removals() {
        shown.has(replace_control_chars(indented(removal_line(removal))))
      }
  }

  var lines: List<Text> = ["Edition: {review.edition}"]
  lines.append(section("Documents", document_lines(review.decisions)))
  lines.append(section("Attribution", review.attributions))
  lines.append(section("Worth requesting", review.requests.flat_map(petition_lines)))
  joined(lines)
}

fn joined(lines: [Text]) -> Text {
  claim every line in lines { result.parts('\n').has(replace_control_chars(line)) }

  var text = ""
  for at, line in lines {
    invariant at == 0 and text == "" or text.size > 0 and text[text.size - 1] == '\n'
    invariant every done in lines[..at] {
      text.bytes[..text.size - 1].parts('\n').has(replace_control_chars(done))
    }

    // A line break in a name could otherwise pass for a line of the report.
    safe = replace_control_chars(line)
    proof parts_join(text.bytes[..max(text.size - 1, 0)], '\n', safe)
    text.add(safe)
    text.add("\n")
  }

  proof parts_join(text.bytes[..max(text.size - 1, 0)], '\n', [])
  text
}

fn section(title: Str, lines: [Text]) -> List<Text> {
  claim every line in lines { result.has(indented(line)) }

  if lines.is_empty() { return ["", "{title}: none"] }
  heading: List<Text> = ["", "{title}:"]
  heading + lines.map(indented)
}

fn indented(line: Str) -> Text { "  {line}" }

fn document_lines(decisions: [Decision]) -> List<Text> {
  claim every decision in decisions {
    result.has(verdict_line(decision))
      and every removal in decision.verdict.removals() { result.has(removal_line(removal)) }
  }

  var lines = List<Text>()
  for decision in decisions {
    lines.push(verdict_line(decision))
    lines.append(decision.verdict.removals().map(removal_line))
    for kept in decision.retained { lines.push(use_line(kept)) }
  }

  lines
}

fn verdict_line(decision: Decision) -> Text {
  verdict = match decision.verdict {
    :admit => "admit"
    :admit_without(removals) =>
      "admit with {removals.size.with_noun("passage", "passages")} removed"
    :exclude(reason) => "exclude, since {reason_text(reason)}"
  }

  "{name_text(decision.document)}: {verdict}"
}

fn removal_line(removal: Removal) -> Text {
  within = version_text(removal.within)
  "  remove {json.quote(removal.passage)} from {within}, since {reason_text(removal.reason)}"
}

fn use_line(kept: Retained) -> Text {
  var line = "  use {version_text(kept.text)} under {kept.licenses.join(" AND ")}"
  if kept.grants.size > 0 { line.add(" by grant {names_text(kept.grants)}") }
  line
}

fn version_text(text: Version) -> Text {
  name = name_text(text.work)
  if text.is_translated { "{name} (in translation)" } else { name }
}

// A name is quoted unless it's one plain word, so that it can't pass for the words around it.
fn name_text(name: Str) -> Text {
  needs_quotes = name.is_empty()
    or name.ends_with(":")
    or name.ends_with(",")
    or name.chars.any(c => c.is_space() or c.is_unsafe_to_print() or c == '"')
  if needs_quotes { json.quote(name) } else { name }
}

fn names_text(names: [Text]) -> Text { names.map(name => name_text(name)).join(", ") }

fn reason_text(reason: Reason) -> Text {
  "{version_text(reason.text())} {reason.problem.description}"
}

fn petition_lines(petition: Petition) -> List<Text> {
  owner = if petition.source is some(source) { " ({source})" } else { "" }
  [
    "{name_text(petition.request.work)}{owner}: {ask_text(petition.request.ask)}",
    "  for {names_text(petition.documents)}",
  ]
}

fn ask_text(ask: Ask) -> Text {
  match ask {
    :listing => "find this work, and add it to the catalog"
    :terms => "find out its terms"
    :license_entry(name) => "add {name} to the table of licenses"
    :exception(gap) => {
      var wishes = List<Text>()
      if gap.missing_permissions.size > 0 {
        wishes.push("permit {names_text(gap.missing_permissions)}")
      }

      if gap.unmet_obligations.size > 0 { wishes.push("waive {names_text(gap.unmet_obligations)}") }
      "ask to {wishes.join(" and ")}, as an exception to {gap.license}"
    }
  }
}
