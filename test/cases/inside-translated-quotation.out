Edition: open

Documents:
  essay-en: admit with 2 passages removed
    remove "epigraph" from essay (in translation), since poem (in translation) has no terms that suit this edition
    remove "closing stanza" from review (in translation), since poem (in translation) has no terms that suit this edition
    use essay-en under CC-BY
    use essay (in translation) under CC-BY
    use review (in translation) under CC-BY
    use hymn (in translation) under CC-BY-ND by grant L-1

Attribution:
  Mara Ilves
  Tom Okafor
  The Quarterly
  Ines Duarte (by kind permission of Harbor Press)

Worth requesting:
  poem (Li Wen): ask to permit adapt, as an exception to CC-BY-ND
    for essay-en
