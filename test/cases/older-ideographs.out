Edition: open

Documents:
  diary: admit
    use diary under CC-BY
  letter: admit
    use letter under CC-BY
  poem: admit
    use poem under CC-BY-NC by grant L-4
  hymn: exclude, since hymn has no terms that suit this edition

Attribution:
  神田
  神田
  神田 Zoë (by leave of 丽)

Worth requesting:
  hymn (神田): ask to permit sell, as an exception to CC-BY-NC
    for hymn
