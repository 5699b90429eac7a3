Edition: open

Documents:
  talk-fr: admit with 1 passage removed
    remove "opening" from lecture (in translation), since poem (in translation) has no terms that suit this edition
    use talk-fr under CC-BY
    use lecture (in translation) under CC-BY-ND by grant L-7

Attribution:
  Luc Marin
  Ines Duarte (adapted with the author's consent)

Worth requesting: none
