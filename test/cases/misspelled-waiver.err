admit: the answer "L-3" names the obligation "register_readers", which no license has
exit 1
