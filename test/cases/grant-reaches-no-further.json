{
  "licenses": [
    {"name": "CC-BY", "permits": ["analyze", "share", "sell", "adapt"], "needs_attribution": true},
    {"name": "CC-BY-NC", "permits": ["analyze", "share", "adapt"], "needs_attribution": true}
  ],
  "to_translate": ["adapt"],
  "to_cut": ["adapt"],
  "editions": [
    {"name": "open", "uses": ["analyze", "share", "sell"]}
  ],
  "documents": [
    {"id": "diary", "source": "Eva Lind", "terms": "CC-BY-NC OR Mystery"},
    {"id": "tale-en", "source": "Mara Ilves", "terms": "CC-BY-NC", "translation_of": "tale"},
    {"id": "notice", "source": "City Hall", "terms": "CC-BY"}
  ],
  "other_works": [
    {"id": "tale", "source": "Jaan Kask", "terms": "CC-BY-NC"}
  ],
  "answers": [
    {"ref": "L-5", "work": "diary", "license": "CC-BY-NC", "outcome": "granted",
     "permissions": ["sell"]},
    {"ref": "L-6", "work": "tale-en", "license": "CC-BY-NC", "outcome": "granted",
     "permissions": ["sell"]},
    {"ref": "L-7", "work": "notice", "license": "CC-BY", "outcome": "refused",
     "permissions": ["sell"]}
  ]
}
