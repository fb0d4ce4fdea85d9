
2561712265 5750 9 2 4051
