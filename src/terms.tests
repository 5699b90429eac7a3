import scan

test "AND binds tighter than OR" {
  a = Terms.license("A")
  b = Terms.license("B")
  c = Terms.license("C")
  expect parse("A OR B AND C") == :one_of([a, :all_of([b, c])])
  expect parse(" (A OR B)AND\nC ") == :all_of([:one_of([a, b]), c])
  expect parse("((A))") == a
}

expect parse("ORCHID-1.0+ AND ANDES_2").names() == ["ORCHID-1.0+", "ANDES_2"]

test "terms that can't be read are refused" {
  text = each("", "()", "A OR", "AND A", "A OR OR B", "A B", "A or B", "(A", "A)", "A, B", "é")
  expect parse(text) fails scan.ParseError { .. }
}

test "deep nesting is refused, and a long list isn't" {
  expect parse("(".repeat(30) + "A" + ")".repeat(30)) == :license("A")
  expect parse("(".repeat(100_000)) fails scan.ParseError {
    message: "the parentheses are nested too deeply",
    ..,
  }

  expect parse("A OR ".repeat(10_000) + "B").choose(["B"]) == ["B"]
}

test "no text makes the parser panic" (text: Text) {
  _ = parse(text) catch _ { return }
}

test "the first alternative that works is chosen" {
  terms = parse("A AND B OR C OR D")
  expect terms.choose(["D", "C", "B", "A"]) == ["A", "B"]
  expect terms.choose(["D", "C", "A"]) == ["C"]
  expect terms.choose(["A"]) is none
}

expect parse("(A OR B) AND (A OR C)").choose(["A", "B", "C"]) == ["A"]
