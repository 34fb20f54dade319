
2098008959 7260 14 2 3799
