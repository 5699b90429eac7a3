{
  "licenses": [
    {"name": "CC-BY", "permits": ["analyze", "share", "sell", "adapt"], "needs_attribution": true},
    {"name": "CC-BY-NC", "permits": ["analyze", "share", "adapt"], "needs_attribution": true},
    {"name": "CC-BY-ND", "permits": ["analyze", "share", "sell"], "needs_attribution": true}
  ],
  "to_translate": ["adapt"],
  "to_cut": ["adapt"],
  "editions": [
    {"name": "open", "uses": ["analyze", "share", "sell"]}
  ],
  "documents": [
    {"id": "essay", "source": "Tom Okafor", "terms": "CC-BY",
     "excerpts": [{"passage": "motto", "from": "poem"}]},
    {"id": "lecture", "source": "Ines Duarte", "terms": "CC-BY-ND",
     "excerpts": [{"passage": "epigraph", "from": "poem"}, {"passage": "proverb", "from": "saying"}]},
    {"id": "sermon", "source": "Paul Adeyemi", "terms": "CC-BY-ND",
     "excerpts": [{"passage": "reading", "from": "poem"}, {"passage": "hymn", "from": "song"}]}
  ],
  "other_works": [
    {"id": "poem", "source": "Li Wen", "terms": "CC-BY-NC",
     "excerpts": [{"passage": "refrain", "from": "song"}]},
    {"id": "song", "source": "Ana Reis", "terms": "CC-BY-NC"},
    {"id": "saying", "source": "Traditional"}
  ],
  "answers": [
    {"ref": "L-9", "work": "poem", "license": "CC-BY-NC", "outcome": "refused",
     "permissions": ["sell"]},
    {"ref": "L-10", "work": "sermon", "license": "CC-BY-ND", "outcome": "refused",
     "permissions": ["adapt"]}
  ]
}
