Edition: open

Documents:
  essay: admit with 1 passage removed
    remove "motto" from essay, since poem has no terms that suit this edition
    use essay under CC-BY
  lecture: exclude, since lecture holds a passage that would have to be removed, and may not be cut
  sermon: exclude, since sermon holds a passage that would have to be removed, and may not be cut

Attribution:
  Tom Okafor

Worth requesting:
  lecture (Ines Duarte): ask to permit adapt, as an exception to CC-BY-ND
    for lecture
  saying (Traditional): find out its terms
    for lecture
