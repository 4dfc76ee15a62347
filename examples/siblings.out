The old and new readers agree on 3 sheets.

Subjects (2)
  Anna Lind [1:1]
  Erik Lind [3:1]

Distinct ancestors (3)
  Per Lind [1:2], on 2 lines
    also Per Lind [2:1]
    also Pehr Lindh [3:2]
  Karin Ek [1:3]
  Nils Lind [2:2], on 2 lines

Lines of descent (5)
  no. 2: Per Lind [1:2] > Anna Lind [1:1]
  no. 2: Per Lind [1:2] > Erik Lind [3:1]
  no. 3: Karin Ek [1:3] > Anna Lind [1:1]
  no. 4: Nils Lind [2:2] > Per Lind [1:2] > Anna Lind [1:1]
  no. 4: Nils Lind [2:2] > Per Lind [1:2] > Erik Lind [3:1]
