Edition: open

Documents:
  essay: admit with 1 passage removed
    remove "refrain" from poem, since song has no terms that suit this edition
    use essay under CC-BY
    use review under CC-BY
    use poem under CC-BY-NC by grant L-1
  ode: exclude, since ode has no terms that suit this edition
  poem-fr: admit with 1 passage removed
    remove "refrain" from poem (in translation), since song (in translation) has no terms that suit this edition
    use poem-fr under CC-BY
    use poem (in translation) under CC-BY-NC by grant L-1

Attribution:
  Tom Okafor
  The Quarterly
  Li Wen
  Luc Marin

Worth requesting:
  song (Ana Reis): ask to permit sell, as an exception to CC-BY-NC
    for essay, poem-fr
  ode (Li Wen): ask to permit sell, as an exception to CC-BY-NC
    for ode
