Sheet 3
1. Erik Lind
2. Pehr Lindh | same as sheet 1 no. 2
