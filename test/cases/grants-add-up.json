{
  "licenses": [
    {"name": "CC-BY", "permits": ["analyze", "share", "sell", "adapt"], "needs_attribution": true},
    {"name": "Archive", "permits": ["analyze", "adapt"], "needs_attribution": true,
     "obligations": ["register-readers"]}
  ],
  "to_translate": ["adapt"],
  "to_cut": ["adapt"],
  "editions": [
    {"name": "open", "uses": ["analyze", "share", "sell"]},
    {"name": "academic", "uses": ["analyze", "share"]}
  ],
  "documents": [
    {"id": "interview", "source": "Oral History Archive", "terms": "Archive AND CC-BY"}
  ],
  "answers": [
    {"ref": "letter 3", "work": "interview", "license": "Archive", "outcome": "granted",
     "waivers": ["register-readers"], "editions": ["academic"]},
    {"ref": "L-2", "work": "interview", "license": "Archive", "outcome": "granted",
     "permissions": ["share"]},
    {"ref": "L-4", "work": "interview", "license": "CC-BY", "outcome": "granted",
     "permissions": ["share"]}
  ]
}
