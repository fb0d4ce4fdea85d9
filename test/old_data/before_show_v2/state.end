
2622845723 9543 16 2 4267
