admit: the answer "L-1" has a blank acknowledgment
exit 1
