{
  "licenses": [
    {"name": "CC0", "permits": ["analyze", "share", "sell", "adapt"], "needs_attribution": false},
    {"name": "CC-BY", "permits": ["analyze", "share", "sell", "adapt"], "needs_attribution": true},
    {"name": "CC-BY-NC", "permits": ["analyze", "share", "adapt"], "needs_attribution": true},
    {"name": "CC-BY-ND", "permits": ["analyze", "share", "sell"], "needs_attribution": true}
  ],
  "to_translate": ["adapt"],
  "to_cut": ["adapt"],
  "editions": [
    {"name": "academic", "uses": ["analyze", "share"]},
    {"name": "open", "uses": ["analyze", "share", "sell"]}
  ],
  "documents": [
    {"id": "essay", "source": "Tom Okafor", "terms": "CC-BY-ND OR CC0",
     "excerpts": [{"passage": "epigraph", "from": "poem"}]},
    {"id": "lecture", "source": "Ines Duarte", "terms": "CC-BY-ND OR CC0"},
    {"id": "survey", "source": "City Hall", "terms": "CC-BY AND CC-BY-NC OR CC0 AND CC-BY"}
  ],
  "other_works": [
    {"id": "poem", "source": "Li Wen", "terms": "CC-BY-NC"}
  ]
}
