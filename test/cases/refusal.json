{
  "licenses": [
    {"name": "CC-BY-NC", "permits": ["analyze", "share", "adapt"], "needs_attribution": true},
    {"name": "Archive", "permits": ["analyze", "adapt"], "needs_attribution": true,
     "obligations": ["register-readers"]}
  ],
  "to_translate": ["adapt"],
  "to_cut": ["adapt"],
  "editions": [
    {"name": "open", "uses": ["analyze", "share", "sell"]},
    {"name": "shop", "uses": ["sell"]}
  ],
  "documents": [
    {"id": "memoir", "source": "Ida Berg", "terms": "CC-BY-NC OR Archive"}
  ],
  "answers": [
    {"ref": "L-8", "work": "memoir", "license": "CC-BY-NC", "outcome": "refused",
     "permissions": ["sell"], "editions": ["open"]}
  ]
}
