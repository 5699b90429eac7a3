{
  "licenses": [
    {"name": "CC-BY", "permits": ["share", "sell", "adapt"], "needs_attribution": true},
    {"name": "CC-BY-NC", "permits": ["share", "adapt"], "needs_attribution": true}
  ],
  "to_translate": ["adapt"],
  "to_cut": ["adapt"],
  "editions": [
    {"name": "open", "uses": ["share", "sell"]}
  ],
  "documents": [
    {"id": "diary", "source": "\ufa19\u7530", "terms": "CC-BY"},
    {"id": "letter", "source": "\u795e\u7530", "terms": "CC-BY"},
    {"id": "poem", "source": " \ufa19\u7530  Zoe\u0308", "terms": "CC-BY-NC"},
    {"id": "hymn", "source": "\ufa19\u7530", "terms": "CC-BY-NC"}
  ],
  "answers": [
    {"ref": "L-4", "work": "poem", "license": "CC-BY-NC", "outcome": "granted",
     "permissions": ["sell"], "acknowledgment": "by  leave of \ud87e\udc00"}
  ]
}
