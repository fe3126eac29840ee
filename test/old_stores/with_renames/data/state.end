
3854201000 30414 126 2 2776
