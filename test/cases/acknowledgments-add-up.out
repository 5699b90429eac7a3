Edition: open

Documents:
  interview: admit
    use interview under Archive by grant L-4, L-2, L-3

Attribution:
  Oral History Archive (with thanks to the speakers; recorded in 1974)

Worth requesting: none
