Edition: open

Documents:
  essay: admit
    use essay under CC-BY
    use poem under CC-BY-NC by grant L-1
  lecture: admit
    use lecture under CC-BY-ND
    use poem under CC-BY-NC by grant L-1

Attribution:
  Tom Okafor
  Li Wen (by kind permission of Harbor Press)
  Ines Duarte

Worth requesting: none

Edition: academic

Documents:
  essay: admit
    use essay under CC-BY
    use poem under CC-BY-NC
  lecture: admit
    use lecture under CC-BY-ND
    use poem under CC-BY-NC

Attribution:
  Tom Okafor
  Li Wen
  Ines Duarte

Worth requesting: none
