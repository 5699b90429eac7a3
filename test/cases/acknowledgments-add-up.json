{
  "licenses": [
    {"name": "Archive", "permits": ["analyze", "adapt"], "needs_attribution": true,
     "obligations": ["register-readers"]}
  ],
  "to_translate": ["adapt"],
  "to_cut": ["adapt"],
  "editions": [
    {"name": "open", "uses": ["analyze", "share", "sell"]}
  ],
  "documents": [
    {"id": "interview", "source": "Oral History Archive", "terms": "Archive"}
  ],
  "answers": [
    {"ref": "L-4", "work": "interview", "license": "Archive", "outcome": "granted",
     "waivers": ["register-readers"], "acknowledgment": " with  thanks to the speakers "},
    {"ref": "L-2", "work": "interview", "license": "Archive", "outcome": "granted",
     "permissions": ["share"], "acknowledgment": "recorded in 1974"},
    {"ref": "L-3", "work": "interview", "license": "Archive", "outcome": "granted",
     "permissions": ["sell"], "acknowledgment": "with thanks to the speakers"},
    {"ref": "L-1", "work": "interview", "license": "Archive", "outcome": "granted",
     "permissions": ["analyze"], "acknowledgment": "for study"}
  ]
}
