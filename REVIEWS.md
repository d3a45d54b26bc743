# Reviews

## 2027-01-09, at f55ccde
Two small bugs, both in code that's only tested. No panic or slow run, and no fault in how notes are
followed once they've been read.

### What was tried
- 30,000 random pairs of sheets, against a model written from NOTES.md and TICKET.md. In 3,536 a
  find went back. The notes set aside, the finding list, and each piece's box, component and object
  all agreed. The other 26,464 gave the same records as the build from before going back, and the
  same reports but for question 6 below.
- Odd numbers, ranges, counts, dates, boxes and remarks, in English, French and Arabic. Other
  separators, stray quotes and commas, UTF-16, empty sheets, and the notes cut short at every byte.
- The output folder as a link, with an edited table, a stranger's file or cut checksums. A piped or
  linked register, the records as input, two runs at once, and runs that were killed.
- 100,000 numbers mended, joined, entered twice, and renumbered to and fro. None took over 4 s.

### Bugs
**1. A join whose remark says "may" is made firm if a number that starts with 1 or 2 comes next.**

    number,fragments,box,description
    JE 1-2,1,Box 1,Sherd

    date,action,numbers,as,parts,from,to,remark
    1932,join,JE 1 + JE 2,,,,,may 2 be the lid of 1

NOTES.md says that May counts as doubt unless a year follows, and 2 is no year. So there should be
two objects and a `doubted join`. The program prints `2 fragments, 1 object, 2 components, 1 box,
0 contradictions` and exits with 0. Dates are treated unevenly too: `May 17, 1932` isn't doubt, but
`May 5, 1932` is, and sets a renumbering aside.

**2. The finding list doesn't guard a number or a box that reads as a month and a day.**

    number,fragments,box,description
    MAR 12,1,B,x

NOTES.md says that a `'` guards a number that a spreadsheet would make into a date, so the cell
should be `'MAR 12`. The row is `MAR 12,2,1,MAR 12,MAR 12,MAR 12,B`. `DEC 5` and the box `MAR12` are
bare too. No spreadsheet was at hand, but `stet doc csv.Writer.for_people` says that such a code is
read as a date.

### For the owner to decide
Each of these is allowed by NOTES.md, README.md or the ticket, but could hurt. The first four exit
with 0 and report nothing.

1. **Should a remark that denies a join stop it?** A `join` remarked `does not join`, `rejected`,
   `not confirmed`, `dubious`, `pas sûr` or `غير متأكد` makes one object. So does `ditto` under a
   row that says `possibly`. The owner has settled that unlisted words aren't reported, but these
   say more than "to be checked". A move remarked `perhaps? not found there` is made as well.
2. **Should a cell that swallows a row be refused?** In a sheet that's typed by hand, a bare `"` for
   ditto on two rows is valid CSV for one cell. `JE 2,1,B,"` and then `JE 3,1,B,"` give JE 2 the
   description `JE 3,1,B,`, and JE 3 and its fragment are in no table. In the notes, the second
   row's move is lost in the same way. The count is conserved only from the rows as they were read.
3. **Should a new number with no series be refused?** `JE 1 + JE 2` as `CG 10 + 11` makes `CG 10`
   and plain `11`, so `CG 11` leads nowhere. In the `numbers` column that slip would be reported as
   an unknown number, but in `as` nothing catches it.
4. **Should a word after a number be refused?** `TR 1` as `JE 7 cancelled` makes the part
   `JE 7cancelled`, and the register's `JE 5 lid` makes `JE 5lid`.
5. **Should one lettered part be able to go back?** Divide TR 5 into a and b, renumber `TR 5b` as
   `JE 9`, and then `JE 9` as `TR 5b`. The ticket makes that `number in use`, so the cancelled number
   stays. The report says "TR 5 is already in the register, in row 2. If that's the same find, it
   may be counted twice", which invites deleting a good row. NOTES.md's first open question has the
   same result with no letters swapped: register `TR 5a`, renumber it as `JE 9`, divide that into a
   and b, and `JE 9` as `TR 5` is refused, though it meets both of the ticket's conditions.
6. **May a report change where no find goes back?** This is NOTES.md's second open question. After
   `TR 5` as `JE 9` and a division, `JE 9` as `TR 5c` was `number in use` and is now
   `already divided`. Every changed report in the random sheets was on a note that met the ticket's
   two conditions but had another fault.
