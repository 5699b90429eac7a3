{
  "licenses": [
    {"name": "Study", "permits": ["analyze"], "needs_attribution": false}
  ],
  "to_translate": ["adapt"],
  "to_cut": ["adapt"],
  "editions": [
    {"name": "academic", "uses": ["analyze", "share"]},
    {"name": "restricted", "uses": ["analyze"], "accepts": ["register-readers"]}
  ],
  "documents": [
    {"id": "diary", "source": "Eva Lind", "terms": "Study"},
    {"id": "ledger", "source": "Parish Office", "terms": "Study"}
  ],
  "answers": [
    {"ref": "L-5", "work": "diary", "license": "Study", "outcome": "granted",
     "permissions": ["share"], "acknowledgment": "courtesy of her family"},
    {"ref": "L-6", "work": "ledger", "license": "Study", "outcome": "granted",
     "permissions": ["share"]}
  ]
}
