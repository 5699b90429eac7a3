Edition: open

Documents:
  anthology: admit with 1 passage removed
    remove "first" from anthology, since ode has no terms that suit this edition
    use anthology under CC-BY
    use song under CC-BY
    use hymn under CC-BY
    use psalm under CC-BY

Attribution:
  Zoë Lee
  LI WEN
  Li Wen

Worth requesting:
  ode (Li Wen): ask to permit sell, as an exception to CC-BY-NC
    for anthology
