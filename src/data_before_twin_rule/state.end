
2955119225 24368 38 2 5627
