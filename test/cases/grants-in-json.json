{
  "licenses": [
    {"name": "CC0", "permits": ["analyze", "share", "sell", "adapt"], "needs_attribution": false},
    {"name": "CC-BY", "permits": ["analyze", "share", "sell", "adapt"], "needs_attribution": true},
    {"name": "CC-BY-NC", "permits": ["analyze", "share", "adapt"], "needs_attribution": true}
  ],
  "to_translate": ["adapt"],
  "to_cut": ["adapt"],
  "editions": [
    {"name": "open", "uses": ["analyze", "share", "sell"]}
  ],
  "documents": [
    {"id": "essay", "source": "Tom Okafor", "terms": "CC-BY",
     "excerpts": [{"passage": "motto", "from": "poem"}]}
  ],
  "other_works": [
    {"id": "poem", "source": "Li Wen", "terms": "CC-BY-NC OR CC0"}
  ],
  "answers": [
    {"ref": "L-1", "work": "poem", "license": "CC-BY-NC", "outcome": "granted",
     "permissions": ["sell"]}
  ]
}
