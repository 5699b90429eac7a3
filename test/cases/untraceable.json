{
  "licenses": [
    {"name": "CC-BY-ND", "permits": ["analyze", "share", "sell"], "needs_attribution": true}
  ],
  "to_translate": ["adapt"],
  "to_cut": ["adapt"],
  "editions": [
    {"name": "open", "uses": ["analyze", "share", "sell"]}
  ],
  "documents": [
    {"id": "lecture", "source": "Ines Duarte", "terms": "CC-BY-ND",
     "excerpts": [{"passage": "epigraph", "from": "pamphlet"}]},
    {"id": "talk", "source": "Omar Said", "terms": "CC-BY-ND",
     "excerpts": [{"passage": "part 1", "from": "lecture"}]},
    {"id": "pamphlet", "source": "Anonymous", "untraceable": true}
  ],
  "answers": [
    {"ref": "L-11", "work": "lecture", "license": "CC-BY-ND", "outcome": "granted",
     "permissions": ["adapt"]}
  ]
}
