
1573292127 6808 13 2 3909
