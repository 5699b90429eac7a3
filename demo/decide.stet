// Calls the library with a catalog that's built in code. Imported by name, it shows only what
// another project would see.
import admit { Catalog, Corpus, Edition, Entry, Excerpt, License }

fn main() {
  open = Edition { name: "open", uses: ["share"] }
  epigraph = Excerpt { passage: "epigraph", from: "poem" }
  corpus = Corpus(Catalog {
    licenses: [License { name: "CC-BY", permits: ["share", "adapt"], needs_attribution: true }],
    to_translate: ["adapt"],
    to_cut: ["adapt"],
    editions: [open],
    documents: [Entry { id: "essay", source: "Tom Okafor", terms: "CC-BY", excerpts: [epigraph] }],
  })

  decision = admit.decide(corpus, open, "essay")
  for removal in decision.verdict.removals() { Console.print("remove {removal.passage}") }
  for source in decision.attributions { Console.print("credit {source}") }
}
