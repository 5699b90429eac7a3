{
  "licenses": [
    {"name": "CC-BY", "permits": ["analyze", "share", "sell", "adapt"], "needs_attribution": true}
  ],
  "to_translate": ["adapt"],
  "to_cut": ["adapt"],
  "editions": [
    {"name": "open", "uses": ["analyze", "share", "sell"]}
  ],
  "documents": [
    {"id": "tale-en", "source": "Mara Ilves", "terms": "CC-BY", "translation_of": "tale-fr"}
  ],
  "other_works": [
    {"id": "tale-fr", "source": "Luc Marin", "terms": "CC-BY", "translation_of": "tale-en"}
  ]
}
