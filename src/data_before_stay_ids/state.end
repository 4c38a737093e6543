
1849390774 26469 40 2 5994
