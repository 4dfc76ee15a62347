Sheet 2
1. Per Lind
2. Nils Lind
