// A text's terms, such as "CC-BY-4.0 OR (ODbL-1.0 AND CC0-1.0)", and the choice among them.
import scan
import unicode

// `all_of` combines several terms, and `one_of` offers alternatives, in order of preference.
pub type Terms = license(Text) | all_of(List<Terms>) | one_of(List<Terms>)

const name_bytes =
  ascii_set_where(c => c is 'a'..='z' | 'A'..='Z' | '0'..='9' | '.' | '+' | '-' | '_')

// Whether terms can refer to a license by this name.
pub fn is_license_name(name: Str) -> Bool {
  not name.is_empty() and name.bytes.all(c => name_bytes.has(c)) and name != "AND" and name != "OR"
}

// Whether written terms are blank, or just the word "unknown". If that were a license's name, one
// row in the table could admit every such text.
pub fn are_unstated(written: Str) -> Bool {
  word = unicode.trim_where(written, c => "{c}".is_blank())
  word.is_empty() or word.equals_no_case_ascii("unknown")
}

// Reads license names joined by AND and OR, with parentheses. AND binds tighter, as in SPDX.
pub fn parse(text: Str) -> Terms fails scan.ParseError {
  var input = scan.new(text)
  terms = parse_alternatives(edit input) catch TooDeep(_) {
    fail input.error("the parentheses are nested too deeply")
  }

  if input.skip_to_token() is not none { fail input.error("expected AND or OR") }
  terms
}

fn parse_alternatives(edit input: scan.Scanner) -> Terms {
  max_depth 100  // This keeps damaged input from overflowing the stack.

  var alternatives: List<Terms> = [parse_combination(edit input)]
  while input.eat_keyword("OR", name_bytes) { alternatives.push(parse_combination(edit input)) }
  if alternatives.size == 1 { alternatives.remove(0) } else { :one_of(alternatives) }
}

fn parse_combination(edit input: scan.Scanner) -> Terms {
  var parts: List<Terms> = [parse_operand(edit input)]
  while input.eat_keyword("AND", name_bytes) { parts.push(parse_operand(edit input)) }
  if parts.size == 1 { parts.remove(0) } else { :all_of(parts) }
}

fn parse_operand(edit input: scan.Scanner) -> Terms {
  if input.eat_token("(") {
    inner = parse_alternatives(edit input)
    input.expect_token(")")
    return inner
  }

  start = input.offset()
  name = input.eat_word(name_bytes)
  if not is_license_name(name) { fail input.error_at(start, "expected the name of a license") }
  :license(name)
}

// Whether the terms name this license anywhere.
pub spec fn Terms.mentions(self, name: Str) -> Bool {
  match self {
    :license(own) => own == name
    :all_of(parts) | :one_of(parts) => any part in parts { part.mentions(name) }
  }
}

// Returns each license that the terms name, in order, as often as it's named.
pub fn Terms.names(self) -> List<Text> {
  claim every name: Text { result.has(name) == @mentions(name) }

  match self {
    :license(name) => [name]
    :all_of(parts) | :one_of(parts) => parts.flat_map(part => part.names())
  }
}

// Whether someone who complies with these licenses has met the terms.
pub spec fn Terms.is_met_by(self, licenses: [Text]) -> Bool {
  match self {
    :license(name) => licenses.has(name)
    :all_of(parts) => every part in parts { part.is_met_by(licenses) }
    :one_of(parts) => any part in parts { part.is_met_by(licenses) }
  }
}

// Whether this license is called for when each OR takes its first alternative that can be met.
pub spec fn Terms.prefers(self, usable: [Text], name: Str) -> Bool {
  match self {
    :license(own) => own == name
    :all_of(parts) => any part in parts { part.prefers(usable, name) }
    :one_of(parts) => any at, part in parts {
      part.is_met_by(usable)
        and part.prefers(usable, name)
        and every earlier in 0..at { not parts[earlier].is_met_by(usable) }
    }
  }
}

// Returns some of the usable licenses that together meet the terms, or none if they can't be met.
// Among alternatives, it takes the first that works.
pub fn Terms.choose(self, usable: [Text]) -> List<Text>? {
  claim (result is not none) == @is_met_by(usable)
  claim if result is some(chosen) {
    @is_met_by(chosen) and every name in chosen { usable.has(name) and @mentions(name) }
  }

  claim if result is some(chosen) {
    every name: Text { chosen.has(name) == @prefers(usable, name) }
  }

  match self {
    :license(name) => if usable.has(name) { [name] } else { none }
    :all_of(parts) => {
      var chosen = List<Text>()
      for part in parts {
        more = try part.choose(usable)
        both = union(chosen, more)

        proof more_is_enough(part, more, both)
        chosen = both
      }

      chosen
    }
    :one_of(parts) => {
      for part in parts {
        if part.choose(usable) is some(chosen) { return chosen }
      }

      none
    }
  }
}

fn union(first: [Text], second: [Text]) -> List<Text> {
  claim every name: Text { result.has(name) == (first.has(name) or second.has(name)) }

  first + second.filter(name => not first.has(name))
}

// Terms that are met stay met when more licenses are added.
pub proof fn more_is_enough(terms: Terms, fewer: [Text], more: [Text]) {
  require every name in fewer { more.has(name) }
  claim if terms.is_met_by(fewer) { terms.is_met_by(more) }

  match terms {
    :license(_) => {}
    :all_of(parts) | :one_of(parts) => {
      prove every part in parts {
        if part.is_met_by(fewer) { part.is_met_by(more) }
      } by {
        more_is_enough(part, fewer, more)
      }
    }
  }
}

// Licenses that the terms don't name make no difference to them.
pub proof fn only_named_matter(terms: Terms, some_usable: [Text], other_usable: [Text]) {
  require every name: Text {
    if terms.mentions(name) { some_usable.has(name) == other_usable.has(name) }
  }

  claim terms.is_met_by(some_usable) == terms.is_met_by(other_usable)
  claim every name: Text {
    terms.prefers(some_usable, name) == terms.prefers(other_usable, name)
  }

  match terms {
    :license(_) => {}
    :all_of(parts) | :one_of(parts) => {
      prove every part in parts {
        part.is_met_by(some_usable) == part.is_met_by(other_usable) and every name: Text {
          part.prefers(some_usable, name) == part.prefers(other_usable, name)
        }
      } by {
        only_named_matter(part, some_usable, other_usable)
      }
    }
  }
}
