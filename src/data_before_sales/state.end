
1512946249 16985 27 2 5627
