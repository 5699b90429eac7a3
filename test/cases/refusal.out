Edition: open

Documents:
  memoir: exclude, since memoir has no terms that suit this edition

Attribution: none

Worth requesting:
  memoir (Ida Berg): ask to permit share, sell and waive register-readers, as an exception to Archive
    for memoir

Edition: shop

Documents:
  memoir: exclude, since memoir has no terms that suit this edition

Attribution: none

Worth requesting:
  memoir (Ida Berg): ask to permit sell, as an exception to CC-BY-NC
    for memoir
