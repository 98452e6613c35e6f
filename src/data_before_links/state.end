
3499162128 25683 38 2 5349
