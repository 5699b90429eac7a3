{
  "licenses": [
    {"name": "CC-BY", "permits": ["share", "sell", "adapt"], "needs_attribution": true},
    {"name": "CC-BY-ND", "permits": ["share", "sell"], "needs_attribution": true}
  ],
  "to_translate": ["adapt"],
  "to_cut": ["adapt"],
  "editions": [
    {"name": "open", "uses": ["share", "sell"]}
  ],
  "documents": [
    {"id": "essay-en", "source": "Mara Ilves", "terms": "CC-BY",
     "excerpts": [{"passage": "epigraph", "from": "poem"}], "translation_of": "essay"},
    {"id": "reader", "source": "Ines Duarte", "terms": "CC-BY",
     "excerpts": [{"passage": "chapter 1", "from": "tale-en"},
                  {"passage": "motto", "from": "hymn"}]}
  ],
  "other_works": [
    {"id": "essay", "source": "Tom Okafor", "terms": "CC-BY"},
    {"id": "poem", "source": "Li Wen", "terms": "CC-BY-ND"},
    {"id": "tale-en", "source": "Mara Ilves", "terms": "CC-BY", "translation_of": "tale"},
    {"id": "tale", "source": "Tom Okafor", "terms": "CC-BY"},
    {"id": "hymn", "source": "Harbor Press", "terms": "CC-BY-ND"}
  ]
}
