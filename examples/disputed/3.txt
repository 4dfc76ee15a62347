# Another parish gives Per a different father, and mistakes that man for his own father.
Sheet 3
1. Per Lind | same as sheet 2 no. 1
2. Olof Berg
3. Märta Holm | same as sheet 2 no. 3
4. Olof Berg | same as sheet 3 no. 2
