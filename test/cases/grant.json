{
  "licenses": [
    {"name": "CC-BY", "permits": ["analyze", "share", "sell", "adapt"], "needs_attribution": true},
    {"name": "CC-BY-NC", "permits": ["analyze", "share", "adapt"], "needs_attribution": true}
  ],
  "to_translate": ["adapt"],
  "to_cut": ["adapt"],
  "editions": [
    {"name": "open", "uses": ["analyze", "share", "sell"]}
  ],
  "documents": [
    {"id": "essay", "source": "Tom Okafor", "terms": "CC-BY",
     "excerpts": [{"passage": "section 2", "from": "review"}]},
    {"id": "ode", "source": "Li Wen", "terms": "CC-BY-NC"},
    {"id": "poem-fr", "source": "Luc Marin", "terms": "CC-BY", "translation_of": "poem"}
  ],
  "other_works": [
    {"id": "review", "source": "The Quarterly", "terms": "CC-BY",
     "excerpts": [{"passage": "closing stanza", "from": "poem"}]},
    {"id": "poem", "source": "Li Wen", "terms": "CC-BY-NC",
     "excerpts": [{"passage": "refrain", "from": "song"}]},
    {"id": "song", "source": "Ana Reis", "terms": "CC-BY-NC"}
  ],
  "answers": [
    {"ref": "L-1", "work": "poem", "license": "CC-BY-NC", "outcome": "granted",
     "permissions": ["sell"]}
  ]
}
