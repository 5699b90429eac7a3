import ./catalog { Answer, Catalog, Edition, Entry }
import ./corpus { Corpus }
import ./generated { any_catalog }
import ./review { Review }
import ./samples { academic, acknowledged, answered, grant, may_sell, only_in, open, work }

// Each document's list, and then the edition's.
fn lists(works: [Entry], answers: [Answer], edition: Edition = open) -> List<List<Text>> {
  reviewed = review.of_edition(answered(works, answers), edition)
  reviewed.decisions.map(decision => decision.attributions) + [reviewed.attributions]
}

fn by_li(entry: Entry) -> Entry { Entry { ..entry, source: "Li" } }

test "a grant is only acknowledged where it's relied on" {
  expect lists([work("a", "NC")], [may_sell("a", "thanks")]) == [["A (thanks)"], ["A (thanks)"]]
  expect lists([work("a", "NC")], [may_sell("a", "thanks")], academic) == [["A"], ["A"]]
}

test "a grant that isn't relied on adds nothing, though it shares its ref with one that is" {
  unused = each(
    grant("L", "a", "NC", ["share"]),
    grant("L", "a", "CLOSED", ["sell"]),
    only_in(["academic"], grant("L", "a", "NC", ["sell"])),
  )

  works = [work("a", "CLOSED OR NC")]
  expect lists(works, [acknowledged("unused", unused), may_sell("a", "used")])
    == [["A (used)"], ["A (used)"]]
  expect lists(works, [acknowledged("unused", unused), grant("M", "a", "NC", ["sell"])])
    == [["A"], ["A"]]
}

test "a source is named once, in its first place, if only some of its texts owe an acknowledgment" {
  works = [by_li(work("a", "BY", ["b"])), work("b", "BY"), by_li(work("c", "NC", ["a"]))]
  expect lists(works, [may_sell("c", "thanks")])
    == [["Li", "B"], ["B"], ["Li (thanks)", "B"], ["Li (thanks)", "B"]]
}

test "a source's acknowledgments are in the order of the grants, whichever works they're for" {
  works = [by_li(work("a", "NC")), by_li(work("b", "NC"))]
  answers = [may_sell("b", "z"), may_sell("a", "y"), may_sell("b", "x"), may_sell("a", "z")]
  expect lists(works, answers) == [["Li (y; z)"], ["Li (z; x)"], ["Li (z; y; x)"]]
}

test "a work that only needs its grant in translation is named once" {
  works = [work("a", "BY", ["b"], translates: "b"), work("b", "ND")]
  expect lists(works, [acknowledged("by consent", grant("L", "b", "ND", ["translate"]))])
    == [["A", "B (by consent)"], ["B"], ["A", "B (by consent)"]]
}

test "credits that read alike are listed once" {
  works = [work("a", "NC", ["b"]), Entry { ..work("b", "BY"), source: "A (thanks)" }]
  expect lists(works, [may_sell("a", "thanks")]).all(list => list == ["A (thanks)"])
}

fn all_but_attributions(given: Catalog) -> Review {
  var reviewed = review.of_edition(Corpus(given), given.editions[0])
  reviewed.attributions = []
  for edit decision in reviewed.decisions { decision.attributions = [] }
  reviewed
}

test "acknowledgments change nothing but the attribution lists" (seed: u64) {
  given = any_catalog(seed, each(0..5), each(:ordinary, :leaning_on_grants))
  answers = given.answers.map(answer => Answer { ..answer, acknowledgment: none })
  expect all_but_attributions(given) == all_but_attributions(Catalog { ..given, answers })
}
