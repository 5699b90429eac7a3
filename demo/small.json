{
  "licenses": [
    {"name": "CC-BY", "permits": ["share", "sell", "adapt"], "needs_attribution": true},
    {"name": "CC-BY-NC", "permits": ["share", "adapt"], "needs_attribution": true}
  ],
  "to_translate": ["adapt"],
  "to_cut": ["adapt"],
  "editions": [{"name": "open", "uses": ["share", "sell"]}],
  "documents": [
    {"id": "tale", "source": "Mara Ilves", "terms": "CC-BY-NC OR CC-BY"},
    {"id": "essay", "source": "Tom Okafor", "terms": "CC-BY",
     "excerpts": [{"passage": "epigraph", "from": "poem"}]},
    {"id": "pamphlet", "source": "Anonymous"}
  ],
  "other_works": [{"id": "poem", "source": "Li Wen", "terms": "CC-BY-NC"}]
}
