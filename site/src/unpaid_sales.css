.owed { display: flex; flex-wrap: wrap; gap: 0.2rem 1rem }
