{
  "licenses": [
    {"name": "CC-BY", "permits": ["analyze", "share", "sell", "adapt"], "needs_attribution": true}
  ],
  "to_translate": ["adapt"],
  "to_cut": ["adapt"],
  "editions": [
    {"name": "open", "uses": ["analyze", "share", "sell"]}
  ],
  "documents": [
    {"id": "letter", "source": "Eva Lind", "terms": "CC-BY",
     "excerpts": [{"passage": "postscript", "from": "reply"}]},
    {"id": "reply", "source": "Ida Berg", "terms": "CC-BY",
     "excerpts": [{"passage": "opening", "from": "letter"},
                  {"passage": "motto", "from": "proverb"}]},
    {"id": "diary", "source": "Jaan Kask", "terms": "CC-BY OR Mystery"},
    {"id": "ledger", "source": "City Hall", "terms": "Mystery"}
  ]
}
