
2733731290 17448 31 3 5354
