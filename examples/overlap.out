The old and new readers agree on 2 sheets.

Subjects (1)
  Anna Lind, b. 1851 [1:1]

Distinct ancestors (9)
  Johan Lind [1:2]
    also Johan Lind [2:1]
  Per Lind, b. 1790 [1:4]
  Märta Holm [1:5]
  Nils Lind [1:8]
  Olof Holm [1:10]
  Per Lind [2:2]
  Märtha Holm [2:3]
  ? [2:4]
  Olof Holm [2:6]

Conflicting parent claims (2)
  Johan Lind [1:2] has different fathers:
    Johan Lind [1:2] has the father Per Lind, b. 1790 [1:4]
    Johan Lind [2:1] has the father Per Lind [2:2]
  Johan Lind [1:2] has different mothers:
    Johan Lind [1:2] has the mother Märta Holm [1:5]
    Johan Lind [2:1] has the mother Märtha Holm [2:3]

References to write (2)
  Per Lind [2:2] | same as sheet 1 no. 4
    which is Per Lind, b. 1790 [1:4]
  ? [2:4] | same as sheet 1 no. 8
    which is Nils Lind [1:8]
