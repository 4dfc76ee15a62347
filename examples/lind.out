The old and new readers agree on 2 sheets.

Subjects (1)
  Anna Lind, b. 1851 [1:1]

Distinct ancestors (8)
  Johan Lind [1:2]
  Karin Ek [1:3]
  Nils Lind [1:4]
  Erik Ek [1:6]
  Stina Lind [1:7]
  Per Lind [1:8], on 2 lines
    also Pehr Lindh [1:14]
    also Per Lind [2:1]
  Per Lind [2:2], on 2 lines
  Märta Holm [2:3], on 2 lines

Lines of descent (11)
  no. 2: Johan Lind [1:2] > Anna Lind, b. 1851 [1:1]
  no. 3: Karin Ek [1:3] > Anna Lind, b. 1851 [1:1]
  no. 4: Nils Lind [1:4] > Johan Lind [1:2] > Anna Lind, b. 1851 [1:1]
  no. 6: Erik Ek [1:6] > Karin Ek [1:3] > Anna Lind, b. 1851 [1:1]
  no. 7: Stina Lind [1:7] > Karin Ek [1:3] > Anna Lind, b. 1851 [1:1]
  no. 8: Per Lind [1:8] > Nils Lind [1:4] > Johan Lind [1:2] > Anna Lind, b. 1851 [1:1]
  no. 14: Per Lind [1:8] > Stina Lind [1:7] > Karin Ek [1:3] > Anna Lind, b. 1851 [1:1]
  no. 16: Per Lind [2:2] > Per Lind [1:8] > Nils Lind [1:4] > Johan Lind [1:2] > Anna Lind, b. 1851 [1:1]
  no. 28: Per Lind [2:2] > Per Lind [1:8] > Stina Lind [1:7] > Karin Ek [1:3] > Anna Lind, b. 1851 [1:1]
  no. 17: Märta Holm [2:3] > Per Lind [1:8] > Nils Lind [1:4] > Johan Lind [1:2] > Anna Lind, b. 1851 [1:1]
  no. 29: Märta Holm [2:3] > Per Lind [1:8] > Stina Lind [1:7] > Karin Ek [1:3] > Anna Lind, b. 1851 [1:1]
