import json

const smallest = """
  \{"licenses": [\{"name": "L", "permits": ["share"], "needs_attribution": true}],
   "to_translate": [], "to_cut": [],
   "editions": [\{"name": "open", "uses": ["share"]}],
   "documents": [\{"id": "a", "source": "Ann"}]}
  """

expect read(smallest).documents == [Entry { id: "a", source: "Ann" }]

test "a misspelled field is refused" {
  expect read(smallest.replace(`"Ann"`, `"Ann", "excerpt": []`)) fails json.Error { .. }
}

test "what protects a text's owner has no default" {
  field = each(`, "needs_attribution": true`, `"to_translate": [],`, `"to_cut": [],`)
  expect read(smallest.replace(field, "")) fails json.Error { .. }
}

expect read(smallest.replace("Ann", " ")) fails json.Error { path: "documents[0].source", .. }

expect read(smallest.replace(`"uses": ["share"]`, `"uses": []`)) fails json.Error {
  path: "editions[0].uses",
  ..,
}
