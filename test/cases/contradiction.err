admit: the answer "L-12" contradicts "L-13" about "sell" in the edition "open"; the answer "L-13" contradicts "L-12" about "sell" in the edition "open"
exit 1
