admit: the answer "L-9" is a refusal, so it can't have an acknowledgment
exit 1
