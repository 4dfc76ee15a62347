# Another's, which begins with Anna's father.
Sheet 2
1. Johan Lind | same as sheet 1 no. 2
2. Per Lind
3. Märtha Holm
4. ?
6. Olof Holm
