// An edition's review, written for people to read.
import printf
import ./admission { Decision }
import ./contents { Version }
import ./requests { Ask }
import ./review { Petition, Review }
import ./survey { Reason }

pub fn as_text(review: Review) -> Text {
  var lines: List<Text> = ["Edition: {review.edition}"]
  lines.append(section("Documents", review.decisions.flat_map(decision_lines)))
  lines.append(section("Attribution", review.attributions))
  lines.append(section("Worth requesting", review.requests.flat_map(petition_lines)))

  // A line break in a name could otherwise pass for another document's verdict.
  lines.map(line => printf.replace_control_chars(line)).join("\n") + "\n"
}

fn section(title: Str, lines: [Text]) -> List<Text> {
  if lines.is_empty() { return ["", "{title}: none"] }
  heading: List<Text> = ["", "{title}:"]
  heading + lines.map(line => "  {line}")
}

fn decision_lines(decision: Decision) -> List<Text> {
  verdict = match decision.verdict {
    :admit => "admit"
    :admit_without(removals) =>
      "admit with {removals.size.with_noun("passage", "passages")} removed"
    :exclude(reason) => "exclude, since {reason_text(reason)}"
  }

  var lines: List<Text> = ["{decision.document}: {verdict}"]
  for removal in decision.verdict.removals() {
    lines.push(
      "  remove \"{removal.passage}\" from {version_text(removal.within)}, since {reason_text(removal.reason)}"
    )
  }

  for kept in decision.retained {
    lines.push("  use {version_text(kept.text)} under {kept.licenses.join(" AND ")}")
  }

  lines
}

fn version_text(text: Version) -> Text {
  if text.is_translated { "{text.work} (in translation)" } else { text.work }
}

fn reason_text(reason: Reason) -> Text { "{reason.work} {reason.problem.description}" }

fn petition_lines(petition: Petition) -> List<Text> {
  owner = if petition.source is some(source) { " ({source})" } else { "" }
  [
    "{petition.request.work}{owner}: {ask_text(petition.request.ask)}",
    "  for {petition.documents.join(", ")}",
  ]
}

fn ask_text(ask: Ask) -> Text {
  match ask {
    :listing => "find this work, and add it to the catalog"
    :terms => "find out its terms"
    :license_entry(name) => "add {name} to the table of licenses"
    :exception(gap) => {
      var wishes = List<Text>()
      if gap.missing_permissions.size > 0 {
        wishes.push("permit {gap.missing_permissions.join(", ")}")
      }

      if gap.unmet_obligations.size > 0 { wishes.push("waive {gap.unmet_obligations.join(", ")}") }
      "ask to {wishes.join(" and ")}, as an exception to {gap.license}"
    }
  }
}
