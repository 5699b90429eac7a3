Edition: open

Documents:
  poem: admit
    use poem under CC-BY-NC-ND by grant L-1
  hymn: admit
    use hymn under CC-BY-NC-ND by grant L-1

Attribution:
  Li Wen (by kind permission of Harbor Press)
  Ines Duarte

Worth requesting: none
