
310428468 3299 9 2 1854
