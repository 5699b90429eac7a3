{
  "licenses": [
    {"name": "Archive", "permits": ["share", "sell"], "needs_attribution": true,
     "obligations": ["register-readers"]}
  ],
  "to_translate": ["adapt"],
  "to_cut": ["adapt"],
  "editions": [
    {"name": "open", "uses": ["share", "sell"]}
  ],
  "documents": [
    {"id": "interview", "source": "Oral History Archive", "terms": "Archive"}
  ],
  "answers": [
    {"ref": "L-3", "work": "interview", "license": "Archive", "outcome": "granted",
     "waivers": ["register_readers"]}
  ]
}
