{
  "licenses": [
    {"name": "CC-BY", "permits": ["analyze", "share", "sell", "adapt"], "needs_attribution": true},
    {"name": "CC-BY-NC", "permits": ["analyze", "share", "adapt"], "needs_attribution": true},
    {"name": "Archive", "permits": ["analyze", "adapt"], "needs_attribution": true,
     "obligations": ["register-readers"]}
  ],
  "to_translate": ["adapt"],
  "to_cut": ["adapt"],
  "editions": [
    {"name": "open", "uses": ["analyze", "share", "sell"]}
  ],
  "documents": [
    {"id": "essay", "source": "Tom Okafor", "terms": "CC-BY",
     "excerpts": [{"passage": "section 2", "from": "interview"}]}
  ],
  "other_works": [
    {"id": "interview", "source": "Oral History Archive", "terms": "Archive",
     "excerpts": [{"passage": "recital", "from": "poem"}]},
    {"id": "poem", "source": "Li Wen", "terms": "CC-BY-NC"}
  ],
  "answers": [
    {"ref": "L-1", "work": "poem", "license": "CC-BY-NC", "outcome": "granted",
     "permissions": ["sell"], "acknowledgment": "by kind permission of Harbor Press"},
    {"ref": "L-2", "work": "interview", "license": "Archive", "outcome": "granted",
     "permissions": ["share"], "waivers": ["register-readers"], "acknowledgment": "recorded in 1974"}
  ]
}
