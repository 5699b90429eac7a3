Edition: open

Documents:
  pamphlet: exclude, since pamphlet has unknown terms
  essay: admit with 1 passage removed
    remove "epigraph" from essay, since poem has unknown terms
    use essay under CC-BY

Attribution:
  Tom Okafor

Worth requesting:
  pamphlet (Anonymous): find out its terms
    for pamphlet
  poem (Li Wen): find out its terms
    for essay
