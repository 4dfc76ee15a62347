# The son was named after his father, and they stay two people.
Sheet 2
1. Per Lind
2. Per Lind
3. Märta Holm
