{
  "licenses": [
    {"name": "CC-BY", "permits": ["share", "sell", "adapt"], "needs_attribution": true},
    {"name": "CC-BY-ND", "permits": ["share", "sell"], "needs_attribution": true}
  ],
  "to_translate": ["adapt"],
  "to_cut": ["adapt"],
  "editions": [
    {"name": "open", "uses": ["share", "sell"]}
  ],
  "documents": [
    {"id": "essay-en", "source": "Mara Ilves", "terms": "CC-BY",
     "excerpts": [{"passage": "long quotation", "from": "review"},
                  {"passage": "motto", "from": "hymn"}],
     "translation_of": "essay"}
  ],
  "other_works": [
    {"id": "essay", "source": "Tom Okafor", "terms": "CC-BY",
     "excerpts": [{"passage": "epigraph", "from": "poem"}]},
    {"id": "review", "source": "The Quarterly", "terms": "CC-BY",
     "excerpts": [{"passage": "closing stanza", "from": "poem"}]},
    {"id": "poem", "source": "Li Wen", "terms": "CC-BY-ND"},
    {"id": "hymn", "source": "Ines Duarte", "terms": "CC-BY-ND"}
  ],
  "answers": [
    {"ref": "L-1", "work": "hymn", "license": "CC-BY-ND", "outcome": "granted",
     "permissions": ["adapt"], "acknowledgment": "by kind permission of Harbor Press"}
  ]
}
