import json
import ./generated { any_catalog }

const smallest = """
  \{"licenses": [\{"name": "L", "permits": ["share"], "needs_attribution": true}],
   "to_translate": [], "to_cut": [],
   "editions": [\{"name": "open", "uses": ["share"]}],
   "documents": [\{"id": "a", "source": "Ann"}]}
  """

expect read(smallest).documents == [Entry { id: "a", source: "Ann" }]

test "a catalog is read back just as it was written" (seed: u64) {
  given = any_catalog(seed, 0)
  expect read(json.encode(given)) == given
}

test "a misspelled field is refused" {
  expect read(smallest.replace(`"Ann"`, `"Ann", "excerpt": []`)) fails json.Error { .. }
}

test "excerpts can't be lost to a second list, a null or a stray field" {
  excerpts = each(
    `"excerpts": [{"passage": "p", "from": "b"}], "excerpts": []`,
    `"excerpts": null`,
    `"excerpts": [{"passage": "p", "from": "b", "excerpts": []}]`,
  )

  expect read(smallest.replace(`"Ann"`, `"Ann", ` + excerpts)) fails json.Error { .. }
}

test "what protects a text's owner has no default" {
  field = each(`, "needs_attribution": true`, `"to_translate": [],`, `"to_cut": [],`)
  expect read(smallest.replace(field, "")) fails json.Error { .. }
}

expect read(smallest.replace("Ann", " ")) fails json.Error { path: "documents[0].source", .. }

expect read(smallest.replace(`"uses": ["share"]`, `"uses": []`)) fails json.Error {
  path: "editions[0].uses",
  ..,
}

test "a source that shows nothing is refused, as a blank one is" {
  unseen = each("\u{200b}", "\u{feff}", " \u{200f} ")
  expect read(smallest.replace("Ann", unseen)) fails json.Error { path: "documents[0].source", .. }
}

const answer = `{"ref": "L-1", "work": "a", "license": "L", "outcome": "granted", "waivers": ["w"]}`

fn with_answer(written: Str) -> Text {
  smallest.replace(`"documents"`, `"answers": [` + written + `], "documents"`)
}

expect read(with_answer(answer)).answers
  == [Answer { ref: "L-1", work: "a", license: "L", outcome: :granted, waivers: ["w"] }]

test "an answer needs a ref and an outcome, and a slip can't open it to every edition" {
  written = each(
    answer.replace("L-1", " "),
    answer.replace("granted", "maybe"),
    answer.replace(`"outcome": "granted", `, ""),
    answer.replace(`"waivers"`, `"editions": null, "waivers"`),
    answer.replace(`"waivers"`, `"edition": ["open"], "waivers"`),
  )

  expect read(with_answer(written)) fails json.Error { .. }
}

test "an acknowledgment is a string, if it's there at all" {
  written = answer.replace(`"waivers"`, `"acknowledgment": "thanks", "waivers"`)
  expect read(with_answer(written)).answers[0].acknowledgment == "thanks"
  expect read(
    with_answer(written.replace(`"thanks"`, each("null", `["thanks"]`)))
  ) fails json.Error { .. }
}
