
2379553328 28692 107 2 2449
