{
  "licenses": [
    {"name": "CC-BY-NC-ND", "permits": ["share"], "needs_attribution": true}
  ],
  "to_translate": ["adapt"],
  "to_cut": ["adapt"],
  "editions": [
    {"name": "open", "uses": ["share", "sell"]}
  ],
  "documents": [
    {"id": "poem", "source": "Li Wen", "terms": "CC-BY-NC-ND"}
  ],
  "answers": [
    {"ref": "L-1", "work": "poem", "license": "CC-BY-NC-ND", "outcome": "granted",
     "permissions": ["adapt"], "acknowledgment": "by kind permission of Harbor Press"},
    {"ref": "L-1", "work": "poem", "license": "CC-BY-NC-ND", "outcome": "granted",
     "permissions": ["sell"]}
  ]
}
