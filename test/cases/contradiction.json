{
  "licenses": [
    {"name": "CC-BY-NC", "permits": ["analyze", "share", "adapt"], "needs_attribution": true}
  ],
  "to_translate": ["adapt"],
  "to_cut": ["adapt"],
  "editions": [
    {"name": "open", "uses": ["analyze", "share", "sell"]},
    {"name": "academic", "uses": ["analyze", "share"]}
  ],
  "documents": [
    {"id": "poem", "source": "Li Wen", "terms": "CC-BY-NC"}
  ],
  "answers": [
    {"ref": "L-12", "work": "poem", "license": "CC-BY-NC", "outcome": "granted",
     "permissions": ["sell"]},
    {"ref": "L-13", "work": "poem", "license": "CC-BY-NC", "outcome": "refused",
     "permissions": ["sell"], "editions": ["open"]}
  ]
}
