
1641485480 30972 47 2 5300
