admit: the catalog has no edition called "gold"
exit 2
