import scan

test "AND binds tighter than OR" {
  a = Terms.license("A")
  b = Terms.license("B")
  c = Terms.license("C")
  expect parse("A OR B AND C") == :one_of([a, :all_of([b, c])])
  expect parse(" (A OR B)AND\nC ") == :all_of([:one_of([a, b]), c])
  expect parse("((A))") == a
}

expect parse("ORCHID-1.0+ AND ANDES_2").names() == ["ORCHID-1.0+", "ANDES_2"]

test "terms that can't be read are refused" {
  text = each("", "()", "A OR", "AND A", "A OR OR B", "A B", "A or B", "(A", "A)", "A, B", "é")
  expect parse(text) fails scan.ParseError { .. }
}

test "deep nesting is refused, and a long list isn't" {
  expect parse("(".repeat(30) + "A" + ")".repeat(30)) == :license("A")
  expect parse("(".repeat(100_000)) fails scan.ParseError {
    message: "the parentheses are nested too deeply",
    ..,
  }

  expect parse("A OR ".repeat(10_000) + "B").choose(["B"]) == ["B"]
}

test "parentheses may nest 99 deep, but not 100" {
  expect parse("(".repeat(99) + "A" + ")".repeat(99)) == :license("A")
  expect parse("(".repeat(100) + "A" + ")".repeat(100)) fails scan.ParseError { .. }
}

// Whether names and operators take turns, and the parentheses match.
fn is_well_formed(words: [Str]) -> Bool {
  var depth = 0, wants_name = true
  for word in words {
    if wants_name != (word is "A" | "B" | "(") { return false }
    if word == "(" { depth += 1 }
    if word == ")" { depth -= 1 }
    if depth < 0 { return false }
    wants_name = word is "AND" | "OR" | "("
  }

  depth == 0 and not wants_name
}

const vocabulary: [Str; 6] = ["A", "B", "AND", "OR", "(", ")"]

test "short terms are read just if they're well formed, and no name is lost" {
  size = each(0..=7)
  for number in 0..vocabulary.size.pow(size) {
    words =
      List.filled_by(size, at => vocabulary[number / vocabulary.size.pow(at) % vocabulary.size])
    terms = parse(words.join(" ")) catch _ {
      expect not is_well_formed(words)
      continue
    }

    expect is_well_formed(words)
    expect terms.names().join(" ") == words.filter(word => word is "A" | "B").join(" ")
  }
}

test "no text makes the parser panic" (text: Text) {
  _ = parse(text) catch _ { return }
}

test "the first alternative that works is chosen" {
  terms = parse("A AND B OR C OR D")
  expect terms.choose(["D", "C", "B", "A"]) == ["A", "B"]
  expect terms.choose(["D", "C", "A"]) == ["C"]
  expect terms.choose(["A"]) is none
}

expect parse("(A OR B) AND (A OR C)").choose(["A", "B", "C"]) == ["A"]
