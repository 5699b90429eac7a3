Edition: open

Documents:
  diary: exclude, since diary has unknown terms
  tale-en: exclude, since tale (in translation) has no terms that suit this edition
  notice: admit
    use notice under CC-BY

Attribution:
  City Hall

Worth requesting:
  diary (Eva Lind): add Mystery to the table of licenses
    for diary
  tale (Jaan Kask): ask to permit sell, as an exception to CC-BY-NC
    for tale-en
