import ./corpus { Corpus }
import ./generated { any_catalog }
import ./samples { acknowledged, catalog_of, grant, only_in, refusal, work }

fn with_answers(answers: [Answer]) -> Catalog {
  works = [work("a", "NC OR SA"), work("b", "NC OR Mystery"), work("unstated", "")]
  Catalog { ..catalog_of(works), answers }
}

fn faults_of(given: Catalog) -> List<Fault> {
  _ = Corpus(given) catch e {
    :bad_answers(found) = e else panic("only the answers are wrong")
    return found
  }

  []
}

fn faults(answers: [Answer]) -> List<Fault> { faults_of(with_answers(answers)) }
fn flaws(answer: Answer) -> List<Flaw> { faults([answer]).map(fault => fault.flaw) }

test "an answer has to name a listed work, and listed editions if it names any" {
  sell = grant("L", "a", "NC", ["sell"])
  expect flaws(each(sell, only_in(["academic", "open"], sell))) == []
  expect flaws(Answer { ..sell, work: "lost" }) == [:unlisted_work("lost")]
  expect flaws(only_in(["open", "gold"], sell)) == [:unlisted_edition("gold")]
  expect flaws(only_in([], sell)) == [:no_editions]
}

test "an answer's license has to be both in the table and in the work's terms" {
  expect flaws(grant("L", "b", "NC", ["sell"])) == []
  expect flaws(grant("L", "b", "Mystery", ["sell"])) == [:unlisted_license("Mystery")]
  expect flaws(refusal("L", "b", "SA", ["sell"])) == [:license_not_in_terms("b", "SA")]
  expect flaws(grant("L", "unstated", "NC", ["sell"])) == [:license_not_in_terms("unstated", "NC")]
}

test "an answer has to be about a permission or a waiver" {
  expect flaws(each(grant("L", "a", "SA", []), refusal("L", "a", "SA", []))) == [:about_nothing]
  expect flaws(grant("L", "a", "SA", [], ["share-alike"])) == []
}

test "a misspelled permission or waiver is named" {
  found =
    faults([refusal("L-2", "a", "NC", ["Sell"]), grant("L-3", "a", "SA", [], ["share_alike"])])
  expect found.map(fault => fault.text()) == [
    `the answer "L-2" names the permission "Sell", which nothing in the catalog permits or needs`,
    `the answer "L-3" names the obligation "share_alike", which no license has`,
  ]
}

test "an acknowledgment has to have something to see" {
  sell = grant("L", "a", "NC", ["sell"])
  expect flaws(acknowledged("with thanks", sell)) == []
  expect flaws(acknowledged(each("", " \n", "\u{a0}\u{200b}", "\u{200d}"), sell))
    == [:blank_acknowledgment]
}

test "a refusal with an acknowledgment is named, even if that's blank" {
  no = acknowledged(each("with thanks", " "), refusal("L-9", "a", "NC", ["sell"]))
  expect faults([no]).map(fault => fault.text())
    == [`the answer "L-9" is a refusal, so it can't have an acknowledgment`]
}

test "a grant can't go without an acknowledgment if its letter has one for the work" {
  first = acknowledged("with thanks", grant("L-1", "a", "NC", ["cut"]))
  expect faults([first, grant("L-1", "a", "NC", ["sell"])]).map(fault => fault.text())
    == [`the answer "L-1" has an acknowledgment on only some of its grants about "a"`]
}

test "a grant's acknowledgment counts for its letter even if it's at fault, and a refusal's doesn't" {
  bare = grant("L", "a", "NC", ["sell"])
  expect faults([bare, acknowledged(" ", bare)]).map(fault => fault.flaw)
    == [:missing_acknowledgment("a"), :blank_acknowledgment]
  expect faults([bare, acknowledged("thanks", refusal("L", "a", "NC", ["cut"]))])
      .map(fault => fault.flaw)
    == [:acknowledged_refusal]
}

test "nothing may be both granted and refused in one edition" {
  yes = grant("yes", "a", "SA", ["sell"], ["share-alike"])
  no = each(
    refusal("no", "a", "SA", ["cut", "sell"]),
    refusal("no", "a", "SA", [], ["share-alike"]),
  )
  both = [each(yes, only_in(["open", "academic"], yes)), each(no, only_in(["academic"], no))]
  expect faults(both).map(fault => fault.ref) == ["yes", "no"]
  expect faults(both.reversed()).map(fault => fault.ref) == ["no", "yes"]
}

test "answers don't contradict each other if they're about different things" {
  yes = only_in(["open"], grant("L", "a", "NC", ["sell"]))
  other = each(
    yes,
    refusal("L", "b", "NC", ["sell"]),
    refusal("L", "a", "SA", ["sell"]),
    refusal("L", "a", "NC", ["cut"]),
    refusal("L", "a", "NC", [], ["sell"]),
    only_in(["academic"], refusal("L", "a", "NC", ["sell"])),
  )

  expect faults([yes, other]) == []
}

test "an unknown word comes after a contradiction, and before a missing acknowledgment" {
  slip = grant("L", "a", "NC", ["sell", "Cut", "Share"], ["Share-alike"])
  expect flaws(slip) == [:unknown_permission("Cut")]
  expect flaws(acknowledged(" ", slip)) == [:blank_acknowledgment]
  expect faults([slip, refusal("M", "a", "NC", ["sell"])])[0].flaw
    == :contradicts("M", "sell", "open")
  expect faults([slip, acknowledged("thanks", grant("L", "a", "NC", ["cut"]))])
    == [Fault { ref: "L", flaw: :unknown_permission("Cut") }]
}

test "every answer at fault is named, and no other" {
  found = faults([
    grant("L-1", "a", "NC", ["sell"]),
    grant("L-2", "b", "NC", ["sell"]),
    grant("L-3", "lost", "NC", ["sell"]),
    refusal("L-4", "a", "NC", ["sell"]),
    only_in(["academic"], grant("L-5", "a", "NC", ["sell"])),
  ])

  expect found.map(fault => fault.text()) == [
    `the answer "L-1" contradicts "L-4" about "sell" in the edition "open"`,
    `the answer "L-3" names the work "lost", which isn't listed`,
    `the answer "L-4" contradicts "L-1" about "sell" in the edition "open"`,
    `the answer "L-5" contradicts "L-4" about "sell" in the edition "academic"`,
  ]
}

// No two of these contradict each other, since what's refused is never what's granted.
data Sketch { is_first_ref: Bool, subject: Subject, is_for_open: Bool, reply: Reply }

table Subject | work: Str | license: Str {
  a_under_nc  | "a"       | "NC"
  a_under_sa  | "a"       | "SA"
  b_under_nc  | "b"       | "NC"
}

table Reply   | outcome: Outcome | permission: Str | words: Str {
  no          | :refused         | "cut"           | ""
  yes         | :granted         | "sell"          | ""
  with_thanks | :granted         | "sell"          | "with thanks"
  by_consent  | :granted         | "sell"          | "by consent"
}

fn answer_from(sketch: Sketch) -> Answer {
  Answer {
    ref: if sketch.is_first_ref { "L" } else { "M" },
    work: sketch.subject.work,
    license: sketch.subject.license,
    outcome: sketch.reply.outcome,
    permissions: [sketch.reply.permission],
    editions: if sketch.is_for_open { ["open"] } else { ["academic"] },
    acknowledgment: if sketch.reply.words == "" { none } else { sketch.reply.words },
  }
}

test "a letter's bare grants are at fault just if it has another kind" (sketches: [Sketch; 5]) {
  answers = sketches.map(answer_from)
  grants = answers.filter(answer => answer.outcome is :granted)
  letters = grants.group_by(each => (each.ref, each.work))
  at_fault = grants.filter(each => {
    each.acknowledgment is none
      and not letters[(each.ref, each.work)].all(other => other.acknowledgment is none)
  })

  expect faults(answers).map(fault => fault.ref) == at_fault.map(each => each.ref)
}

test "a slip in any word of any answer is reported, and nothing else is" (seed: u64) {
  given = any_catalog(seed, 0)
  for at, answer in given.answers {
    for word in answer.permissions + answer.waivers {
      for slip in [word.upper_ascii(), "{word} ", "{word[1..]}", ""] {
        var slipped = copy given
        slipped.answers[at].permissions =
          answer.permissions.map(each => if each == word { slip } else { each })
        slipped.answers[at].waivers =
          answer.waivers.map(each => if each == word { slip } else { each })
        found = faults_of(slipped)
        expect found.map(fault => fault.ref) == [answer.ref]
        expect found[0].text().contains("\"{slip}\"")
      }
    }
  }
}

table Place    | makes_permission: Bool | makes_obligation: Bool {
  permits      | true                   | false
  uses         | true                   | false
  to_translate | true                   | false
  to_cut       | true                   | false
  obligations  | false                  | true
  accepts      | false                  | false
}

test "one mention of a word is enough, if it's in the right place" {
  place = each(Place.all)
  var given = with_answers([grant("P", "a", "NC", ["lend"]), refusal("W", "a", "NC", [], ["lend"])])
  match place {
    :permits => given.licenses[0].permits.push("lend")
    :uses => given.editions[1].uses = ["lend"]
    :to_translate => given.to_translate.push("lend")
    :to_cut => given.to_cut.push("lend")
    :obligations => given.licenses[0].obligations.push("lend")
    :accepts => given.editions[1].accepts.push("lend")
  }

  refs = faults_of(given).map(fault => fault.ref)
  expect refs.has("P") != place.makes_permission
  expect refs.has("W") != place.makes_obligation
}
