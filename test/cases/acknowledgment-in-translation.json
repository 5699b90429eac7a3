{
  "licenses": [
    {"name": "CC-BY", "permits": ["analyze", "share", "sell", "adapt"], "needs_attribution": true},
    {"name": "CC-BY-NC", "permits": ["analyze", "share", "adapt"], "needs_attribution": true},
    {"name": "CC-BY-ND", "permits": ["analyze", "share", "sell"], "needs_attribution": true}
  ],
  "to_translate": ["adapt"],
  "to_cut": ["adapt"],
  "editions": [
    {"name": "open", "uses": ["analyze", "share", "sell"]}
  ],
  "documents": [
    {"id": "talk-fr", "source": "Luc Marin", "terms": "CC-BY", "translation_of": "lecture"}
  ],
  "other_works": [
    {"id": "lecture", "source": "Ines Duarte", "terms": "CC-BY-ND",
     "excerpts": [{"passage": "opening", "from": "poem"}]},
    {"id": "poem", "source": "Li Wen", "terms": "CC-BY-NC"}
  ],
  "answers": [
    {"ref": "L-7", "work": "lecture", "license": "CC-BY-ND", "outcome": "granted",
     "permissions": ["adapt"], "acknowledgment": "adapted with the author's consent"},
    {"ref": "L-8", "work": "poem", "license": "CC-BY-NC", "outcome": "refused",
     "permissions": ["sell"]}
  ]
}
