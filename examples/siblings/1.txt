Sheet 1
1. Anna Lind
2. Per Lind | continued on sheet 2
3. Karin Ek
