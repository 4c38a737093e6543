
2050781340 12549 18 2 5954
