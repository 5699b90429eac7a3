Edition: open

Documents:
  essay: admit with 1 passage removed
    remove "section 2" from essay, since interview has no terms that suit this edition
    use essay under CC-BY

Attribution:
  Tom Okafor

Worth requesting:
  interview (Oral History Archive): ask to permit sell, as an exception to Archive
    for essay
