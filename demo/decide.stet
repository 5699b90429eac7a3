// Calls the library with a catalog that's built in code.
import /src/admission
import /src/catalog { Catalog, Edition, Entry, Excerpt, License }
import /src/corpus { Corpus }

fn main() {
  open = Edition { name: "open", uses: ["share"] }
  epigraph = Excerpt { passage: "epigraph", from: "poem" }
  corpus = Corpus(Catalog {
    licenses: [License { name: "CC-BY", permits: ["share", "adapt"], needs_attribution: true }],
    to_translate: ["adapt"],
    to_cut: ["adapt"],
    editions: [open],
    documents: [Entry { id: "essay", source: "Tom Okafor", terms: "CC-BY", excerpts: [epigraph] }],
  })

  decision = admission.decide(corpus, open, "essay")
  for removal in decision.verdict.removals() { Console.print("remove {removal.passage}") }
  for source in decision.attributions { Console.print("credit {source}") }
}
