admit: the answer "L-2" names the permission "Sell", which nothing in the catalog permits or needs
exit 1
