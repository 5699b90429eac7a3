Edition: open

Documents:
  essay: admit with 1 passage removed
    remove "epigraph" from essay, since poem has no terms that suit this edition
    use essay under CC0
  lecture: admit
    use lecture under CC-BY-ND
  survey: admit
    use survey under CC0 AND CC-BY

Attribution:
  Ines Duarte
  City Hall

Worth requesting:
  poem (Li Wen): ask to permit sell, as an exception to CC-BY-NC
    for essay
