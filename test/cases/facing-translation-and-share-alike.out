Edition: open

Documents:
  tale: admit with 1 passage removed
    remove "facing page" from tale, since tale-en holds a passage that would have to be removed, and may not be cut
    use tale under CC-BY
  bilingual: admit
    use bilingual under CC-BY
    use saga under CC-BY
    use saga-en under CC-BY-ND
    use saga (in translation) under CC-BY
  grammar: admit
    use grammar under CC-BY-SA
    use lexicon under ODbL

Attribution:
  Jaan Kask
  Harbor Press
  Traditional
  Luc Marin
  Ana Reis
  City Hall

Worth requesting:
  tale-en (Mara Ilves): ask to permit adapt, as an exception to CC-BY-ND
    for tale
