
3875808153 26803 46 2 5629
