--edition gold
