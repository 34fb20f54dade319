
2531131142 7460 15 2 3799
