Edition: academic

Documents:
  diary: admit
    use diary under Study by grant L-5
  ledger: admit
    use ledger under Study by grant L-6

Attribution:
  Eva Lind (courtesy of her family)

Worth requesting: none

Edition: restricted

Documents:
  diary: admit
    use diary under Study
  ledger: admit
    use ledger under Study

Attribution: none

Worth requesting: none
