# An invented family. Anna's parents were first cousins.
Sheet 1
1. Anna Lind, b. 1851
2. Johan Lind
3. Karin Ek
4. Nils Lind
6. Erik Ek
7. Stina Lind
8. Per Lind | continued on sheet 2
14. Pehr Lindh | same as sheet 1 no. 8
