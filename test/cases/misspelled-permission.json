{
  "licenses": [
    {"name": "CC-BY-NC", "permits": ["share", "adapt"], "needs_attribution": true}
  ],
  "to_translate": ["adapt"],
  "to_cut": ["adapt"],
  "editions": [
    {"name": "open", "uses": ["share", "sell"]}
  ],
  "documents": [
    {"id": "poem", "source": "Li Wen", "terms": "CC-BY-NC"}
  ],
  "answers": [
    {"ref": "L-2", "work": "poem", "license": "CC-BY-NC", "outcome": "refused",
     "permissions": ["Sell"]}
  ]
}
