Edition: open

Documents:
  folk-tale: admit
    use folk-tale under CC-BY
    use muinasjutt (in translation) under CC0
  essay: admit with 1 passage removed
    remove "closing stanza" from review, since poem has no terms that suit this edition
    use essay under CC-BY
    use review under CC-BY
  lecture: exclude, since lecture holds a passage that would have to be removed, and may not be cut
  interview: exclude, since interview has no terms that suit this edition
  pamphlet: exclude, since pamphlet has unknown terms

Attribution:
  Mara Ilves
  Tom Okafor
  The Quarterly

Worth requesting:
  poem (Li Wen): ask to permit sell, as an exception to CC-BY-NC
    for essay, lecture
  interview (Oral History Archive): ask to permit share, sell and waive register-readers, as an exception to Archive
    for interview
  pamphlet (Anonymous): find out its terms
    for pamphlet

Edition: academic

Documents:
  folk-tale: admit
    use folk-tale under CC-BY-NC
    use muinasjutt (in translation) under CC0
  essay: admit
    use essay under CC-BY
    use review under CC-BY
    use poem under CC-BY-NC
  lecture: admit
    use lecture under CC-BY-ND
    use poem under CC-BY-NC
  interview: exclude, since interview has no terms that suit this edition
  pamphlet: exclude, since pamphlet has unknown terms

Attribution:
  Mara Ilves
  Tom Okafor
  The Quarterly
  Li Wen
  Ines Duarte

Worth requesting:
  interview (Oral History Archive): ask to permit share and waive register-readers, as an exception to Archive
    for interview
  pamphlet (Anonymous): find out its terms
    for pamphlet

Edition: restricted

Documents:
  folk-tale: admit
    use folk-tale under CC-BY-NC
    use muinasjutt (in translation) under CC0
  essay: admit
    use essay under CC-BY
    use review under CC-BY
    use poem under CC-BY-NC
  lecture: admit
    use lecture under CC-BY-ND
    use poem under CC-BY-NC
  interview: admit
    use interview under Archive AND CC-BY
  pamphlet: exclude, since pamphlet has unknown terms

Attribution:
  Mara Ilves
  Tom Okafor
  The Quarterly
  Li Wen
  Ines Duarte
  Oral History Archive

Worth requesting:
  pamphlet (Anonymous): find out its terms
    for pamphlet
