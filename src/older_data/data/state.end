
2910245220 37723 68 2 7699
