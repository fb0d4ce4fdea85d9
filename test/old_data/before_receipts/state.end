
3629226347 8271 14 2 4054
