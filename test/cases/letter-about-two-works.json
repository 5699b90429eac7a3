{
  "licenses": [
    {"name": "CC-BY-NC-ND", "permits": ["share"], "needs_attribution": true}
  ],
  "to_translate": ["adapt"],
  "to_cut": ["adapt"],
  "editions": [
    {"name": "open", "uses": ["share", "sell"]}
  ],
  "documents": [
    {"id": "poem", "source": "Li Wen", "terms": "CC-BY-NC-ND"},
    {"id": "hymn", "source": "Ines Duarte", "terms": "CC-BY-NC-ND"}
  ],
  "answers": [
    {"ref": "L-1", "work": "poem", "license": "CC-BY-NC-ND", "outcome": "granted",
     "permissions": ["sell"], "acknowledgment": "by kind permission of Harbor Press"},
    {"ref": "L-1", "work": "poem", "license": "CC-BY-NC-ND", "outcome": "refused",
     "permissions": ["adapt"]},
    {"ref": "L-1", "work": "hymn", "license": "CC-BY-NC-ND", "outcome": "granted",
     "permissions": ["sell"]}
  ]
}
