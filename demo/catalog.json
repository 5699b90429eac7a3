{
  "licenses": [
    {"name": "CC0", "permits": ["analyze", "share", "sell", "adapt"], "needs_attribution": false},
    {"name": "CC-BY", "permits": ["analyze", "share", "sell", "adapt"], "needs_attribution": true},
    {"name": "CC-BY-NC", "permits": ["analyze", "share", "adapt"], "needs_attribution": true},
    {"name": "CC-BY-ND", "permits": ["analyze", "share", "sell"], "needs_attribution": true},
    {"name": "Archive", "permits": ["analyze", "adapt"], "needs_attribution": true,
     "obligations": ["register-readers"]}
  ],
  "to_translate": ["adapt"],
  "to_cut": ["adapt"],
  "editions": [
    {"name": "open", "uses": ["analyze", "share", "sell"]},
    {"name": "academic", "uses": ["analyze", "share"]},
    {"name": "restricted", "uses": ["analyze"], "accepts": ["register-readers"]}
  ],
  "documents": [
    {"id": "folk-tale", "source": "Mara Ilves", "terms": "CC-BY-NC OR CC-BY",
     "translation_of": "muinasjutt"},
    {"id": "essay", "source": "Tom Okafor", "terms": "CC-BY",
     "excerpts": [{"passage": "section 2", "from": "review"}]},
    {"id": "lecture", "source": "Ines Duarte", "terms": "CC-BY-ND",
     "excerpts": [{"passage": "epigraph", "from": "poem"}]},
    {"id": "interview", "source": "Oral History Archive", "terms": "Archive AND CC-BY"},
    {"id": "pamphlet", "source": "Anonymous"}
  ],
  "other_works": [
    {"id": "muinasjutt", "source": "Traditional", "terms": "CC0"},
    {"id": "review", "source": "The Quarterly", "terms": "CC-BY",
     "excerpts": [{"passage": "closing stanza", "from": "poem"}]},
    {"id": "poem", "source": "Li Wen", "terms": "CC-BY-NC"}
  ]
}
