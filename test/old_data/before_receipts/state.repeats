П<÷Џю’yaЙyвxЖ0ш„’ѓЉбр:»Ч:дnXжIЉЙ0