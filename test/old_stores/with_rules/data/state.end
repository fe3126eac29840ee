
3865559957 29472 115 2 2654
