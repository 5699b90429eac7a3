Edition: open

Documents:
  lecture: admit with 1 passage removed
    remove "epigraph" from lecture, since pamphlet has unknown terms
    use lecture under CC-BY-ND by grant L-11
  talk: exclude, since talk holds a passage that would have to be removed, and may not be cut
  pamphlet: exclude, since pamphlet has unknown terms

Attribution:
  Ines Duarte

Worth requesting:
  talk (Omar Said): ask to permit adapt, as an exception to CC-BY-ND
    for talk
