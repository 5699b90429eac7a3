Edition: open

Documents:
  essay-en: admit with 1 passage removed
    remove "epigraph" from essay-en, since poem (in translation) has no terms that suit this edition
    use essay-en under CC-BY
    use essay (in translation) under CC-BY
  reader: admit
    use reader under CC-BY
    use tale-en under CC-BY
    use hymn under CC-BY-ND
    use tale (in translation) under CC-BY

Attribution:
  Mara Ilves
  Tom Okafor
  Ines Duarte
  Harbor Press

Worth requesting:
  poem (Li Wen): ask to permit adapt, as an exception to CC-BY-ND
    for essay-en
