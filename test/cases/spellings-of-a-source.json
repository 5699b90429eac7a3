{
  "licenses": [
    {"name": "CC-BY", "permits": ["analyze", "share", "sell", "adapt"], "needs_attribution": true},
    {"name": "CC-BY-NC", "permits": ["analyze", "share", "adapt"], "needs_attribution": true}
  ],
  "to_translate": ["adapt"],
  "to_cut": ["adapt"],
  "editions": [
    {"name": "open", "uses": ["analyze", "share", "sell"]}
  ],
  "documents": [
    {"id": "anthology", "source": "Zoe\u0308  Lee", "terms": "CC-BY",
     "excerpts": [{"passage": "first", "from": "ode"},
                  {"passage": "second", "from": "song"},
                  {"passage": "third", "from": "hymn"},
                  {"passage": "fourth", "from": "psalm"}]}
  ],
  "other_works": [
    {"id": "ode", "source": "Li Wen", "terms": "CC-BY-NC"},
    {"id": "song", "source": " Zo\u00eb Lee\u200e", "terms": "CC-BY"},
    {"id": "hymn", "source": "LI WEN", "terms": "CC-BY"},
    {"id": "psalm", "source": "Li Wen", "terms": "CC-BY"}
  ]
}
