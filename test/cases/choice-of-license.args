--edition open
