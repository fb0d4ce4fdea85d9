
2895056877 7330 14 2 3851
