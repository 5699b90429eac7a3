Edition: open

Documents:
  letter: admit with 1 passage removed
    remove "motto" from reply, since proverb has unknown terms
    use letter under CC-BY
    use reply under CC-BY
  reply: admit with 1 passage removed
    remove "motto" from reply, since proverb has unknown terms
    use reply under CC-BY
    use letter under CC-BY
  diary: exclude, since diary has unknown terms
  ledger: exclude, since ledger has unknown terms

Attribution:
  Eva Lind
  Ida Berg

Worth requesting:
  proverb: find this work, and add it to the catalog
    for letter, reply
  diary (Jaan Kask): add Mystery to the table of licenses
    for diary, ledger
