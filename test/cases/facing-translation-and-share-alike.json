{
  "licenses": [
    {"name": "CC-BY", "permits": ["analyze", "share", "sell", "adapt"], "needs_attribution": true},
    {"name": "CC-BY-ND", "permits": ["analyze", "share", "sell"], "needs_attribution": true},
    {"name": "CC-BY-SA", "permits": ["analyze", "share", "sell", "adapt"], "needs_attribution": true,
     "obligations": ["share-alike"]},
    {"name": "ODbL", "permits": ["analyze", "share", "sell", "adapt"], "needs_attribution": true,
     "obligations": ["share-alike"]}
  ],
  "to_translate": ["adapt"],
  "to_cut": ["adapt"],
  "editions": [
    {"name": "open", "uses": ["analyze", "share", "sell"], "accepts": ["share-alike"]}
  ],
  "documents": [
    {"id": "tale", "source": "Jaan Kask", "terms": "CC-BY",
     "excerpts": [{"passage": "facing page", "from": "tale-en"}]},
    {"id": "bilingual", "source": "Harbor Press", "terms": "CC-BY",
     "excerpts": [{"passage": "left", "from": "saga"}, {"passage": "right", "from": "saga-en"}]},
    {"id": "grammar", "source": "Ana Reis", "terms": "CC-BY-SA",
     "excerpts": [{"passage": "word list", "from": "lexicon"}]}
  ],
  "other_works": [
    {"id": "tale-en", "source": "Mara Ilves", "terms": "CC-BY-ND", "translation_of": "tale"},
    {"id": "saga", "source": "Traditional", "terms": "CC-BY"},
    {"id": "saga-en", "source": "Luc Marin", "terms": "CC-BY-ND", "translation_of": "saga"},
    {"id": "lexicon", "source": "City Hall", "terms": "ODbL"}
  ]
}
