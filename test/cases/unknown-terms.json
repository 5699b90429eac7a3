{
  "licenses": [
    {"name": "CC-BY", "permits": ["share", "sell", "adapt"], "needs_attribution": true},
    {"name": "unknown", "permits": ["share", "sell", "adapt"], "needs_attribution": false}
  ],
  "to_translate": ["adapt"],
  "to_cut": ["adapt"],
  "editions": [
    {"name": "open", "uses": ["share", "sell"]}
  ],
  "documents": [
    {"id": "pamphlet", "source": "Anonymous", "terms": "unknown"},
    {"id": "essay", "source": "Tom Okafor", "terms": "CC-BY",
     "excerpts": [{"passage": "epigraph", "from": "poem"}]}
  ],
  "other_works": [
    {"id": "poem", "source": "Li Wen", "terms": " Unknown "}
  ]
}
