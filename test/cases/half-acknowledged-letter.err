admit: the answer "L-1" has an acknowledgment on only some of its grants about "poem"
exit 1
