Edition: open

Documents:
  interview: exclude, since interview has no terms that suit this edition

Attribution: none

Worth requesting:
  interview (Oral History Archive): ask to permit sell and waive register-readers, as an exception to Archive
    for interview

Edition: academic

Documents:
  interview: admit
    use interview under Archive AND CC-BY by grant "letter 3", L-2

Attribution:
  Oral History Archive

Worth requesting: none
