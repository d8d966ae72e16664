
1550135321 32734 84 2 4712
