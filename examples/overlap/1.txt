# One compiler's chart.
Sheet 1
1. Anna Lind, b. 1851
2. Johan Lind
4. Per Lind, b. 1790
5. Märta Holm
8. Nils Lind
10. Olof Holm
