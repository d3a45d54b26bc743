# Reviews
Bugs 1, 4 and 5 below have since been fixed, and questions 2, 5 and 7 answered by changes that
NOTES.md describes. The owner has settled that the rest stays as it is.

## 2027-01-09, at f55ccde
Two small bugs, both in code that's only tested. No panic or slow run, and no fault in how notes are
followed once they've been read.

### What was tried
- 30,000 random pairs of sheets, against a model written from NOTES.md and TICKET.md. In 3,536 a
  find went back. The notes set aside, the finding list, and each piece's box, component and object
  all agreed. The other 26,464 gave the same records as the build from before going back, and the
  same reports but for question 6 below.
- Odd numbers, ranges, counts, dates, boxes and remarks, in English, French and Arabic. Other
  separators, stray quotes and commas, UTF-16, empty sheets, and the notes cut short at every byte.
- The output folder as a link, with an edited table, a stranger's file or cut checksums. A piped or
  linked register, the records as input, two runs at once, and runs that were killed.
- 100,000 numbers mended, joined, entered twice, and renumbered to and fro. None took over 4 s.

### Bugs
**1. A join whose remark says "may" is made firm if a number that starts with 1 or 2 comes next.**

    number,fragments,box,description
    JE 1-2,1,Box 1,Sherd

    date,action,numbers,as,parts,from,to,remark
    1932,join,JE 1 + JE 2,,,,,may 2 be the lid of 1

NOTES.md says that May counts as doubt unless a year follows, and 2 is no year. So there should be
two objects and a `doubted join`. The program prints `2 fragments, 1 object, 2 components, 1 box,
0 contradictions` and exits with 0. Dates are treated unevenly too: `May 17, 1932` isn't doubt, but
`May 5, 1932` is, and sets a renumbering aside.

**2. The finding list doesn't guard a number or a box that reads as a month and a day.**

    number,fragments,box,description
    MAR 12,1,B,x

NOTES.md says that a `'` guards a number that a spreadsheet would make into a date, so the cell
should be `'MAR 12`. The row is `MAR 12,2,1,MAR 12,MAR 12,MAR 12,B`. `DEC 5` and the box `MAR12` are
bare too. No spreadsheet was at hand, but `stet doc csv.Writer.for_people` says that such a code is
read as a date.

### For the owner to decide
Each of these is allowed by NOTES.md, README.md or the ticket, but could hurt. The first four exit
with 0 and report nothing.

1. **Should a remark that denies a join stop it?** A `join` remarked `does not join`, `rejected`,
   `not confirmed`, `dubious`, `pas sûr` or `غير متأكد` makes one object. So does `ditto` under a
   row that says `possibly`. The owner has settled that unlisted words aren't reported, but these
   say more than "to be checked". A move remarked `perhaps? not found there` is made as well.
2. **Should a cell that swallows a row be refused?** In a sheet that's typed by hand, a bare `"` for
   ditto on two rows is valid CSV for one cell. `JE 2,1,B,"` and then `JE 3,1,B,"` give JE 2 the
   description `JE 3,1,B,`, and JE 3 and its fragment are in no table. In the notes, the second
   row's move is lost in the same way. The count is conserved only from the rows as they were read.
3. **Should a new number with no series be refused?** `JE 1 + JE 2` as `CG 10 + 11` makes `CG 10`
   and plain `11`, so `CG 11` leads nowhere. In the `numbers` column that slip would be reported as
   an unknown number, but in `as` nothing catches it.
4. **Should a word after a number be refused?** `TR 1` as `JE 7 cancelled` makes the part
   `JE 7cancelled`, and the register's `JE 5 lid` makes `JE 5lid`.
5. **Should one lettered part be able to go back?** Divide TR 5 into a and b, renumber `TR 5b` as
   `JE 9`, and then `JE 9` as `TR 5b`. The ticket makes that `number in use`, so the cancelled number
   stays. The report says "TR 5 is already in the register, in row 2. If that's the same find, it
   may be counted twice", which invites deleting a good row. NOTES.md's first open question has the
   same result with no letters swapped: register `TR 5a`, renumber it as `JE 9`, divide that into a
   and b, and `JE 9` as `TR 5` is refused, though it meets both of the ticket's conditions.
6. **May a report change where no find goes back?** This is NOTES.md's second open question. After
   `TR 5` as `JE 9` and a division, `JE 9` as `TR 5c` was `number in use` and is now
   `already divided`. Every changed report in the random sheets was on a note that met the ticket's
   two conditions but had another fault.

## 2027-01-09, a second review, at 786f6f5
Four small bugs, all in code that's only tested. No panic or slow run, and again no fault in how
notes are followed once they've been read. The code hasn't changed since the review above, so its
bugs and questions are still open. The numbers here carry on from its.

### What was tried
- 4,000 random histories of up to 30 notes, grown a note at a time from the numbers in the last
  finding list, which took 111,000 runs. Between them they gave every kind of report but
  `counts differ`. The objects, components and boxes stayed the same when the set-aside and possible
  notes were deleted, the numbers respelled, the separator changed, or the register's rows or a
  note's numbers reversed. possible_joins.csv agreed with the finding list. Following the advice of
  617 `uncertain order` reports cleared each one.
- Ranges of letters, leading zeros, words in place of a box, dates far off, remarks with invisible
  marks or pasted Arabic, other line endings, two sheets run together, and the same note twice.
- Saving with a limit on file size or open files, and with standard output full or closed. Output
  folders that were copied, nested, hard-linked, oddly named, or restricted by mode or by an ACL.
- 100,000 divisions, doubted joins or wrong boxes, one bag in 100,000 parts, a bag divided again
  2,000 times, a million blank rows, and very long cells. None took over 2 s.

### Bugs
**3. A run opens a private output folder to its whole group, if an ACL shared it with one reader.**

    mkdir -m 700 records
    setfacl -m u:1234:rx records
    remodel register.csv --out records

NOTES.md says to restrict the folder to keep the tables private. So afterwards its owner and user
1234 should be able to read them, and nobody else, or else the run should be refused. It exits with
0, the ACL is gone, and the folder's mode is a plain 750, with the tables 644. The group, which had
no access, can now read where every find is kept, and user 1234 has lost theirs. `ls -l` shows the
same bits before and after, but for the `+`. There was no setfacl here, so that ACL was set and read
back through `system.posix_acl_access`. Nothing was read as another user.

**4. A listed word of doubt is missed if it holds an invisible mark or a look-alike letter.**

    number,fragments,box,description
    JE 1-2,1,Box 1,Sherd

    date,action,numbers,as,parts,from,to,remark
    1932,join,JE 1 + JE 2,,,,,یبدو

That remark starts with the Persian yeh, U+06CC, as text from a PDF or a Persian keyboard may. It
looks just like the listed `يبدو`, so by rule 3 there should be two objects and a `doubted join`.
The program prints `2 fragments, 1 object, 2 components, 1 box, 0 contradictions` and exits with 0.
So it does for `possibly` with U+200B or U+2060 after `pos`, and for `يحتمل` with U+200C in the
middle. Such marks are ignored in a number or a box.

**5. May counts as doubt even before a year, unless just one space and a Western digit follow.**
This is the reverse of bug 1. With the same register:

    date,action,numbers,as,parts,from,to,remark
    1932,mend,JE 1 + JE 2,,,,Box 2,glued 17-May-1932
    1933,renumber,JE 1,CG 1,,,,"entered May, 1933"

NOTES.md says that May counts unless a year follows, so there should be one component, in Box 2,
and no report. The program gives a `doubted mend` and a `doubted renumbering`, and leaves both
pieces in Box 1. `May/1932`, `May ١٩٣٢`, and `May 1932` with two spaces or a line break count as
doubt too.

**6. An object isn't named after its lowest number if that has more digits, through leading zeros.**

    number,fragments,box,description
    JE 009,1,Box 1,Rim
    JE 10,1,Box 1,Base

    date,action,numbers,as,parts,from,to,remark
    1932,join,JE 009 + JE 10,,,,,

NOTES.md names an object after its lowest present number, which is `JE 009`. It's named `JE 10`.
The tables are out of order in the same way, with `JE 99` before `JE 098`.

### For the owner to decide
Nothing in NOTES.md or README.md rules these out, but each exits with 0 and reports nothing.

7. **Should a long range of letters be refused in the register?** `JE 5 i-iv,1,B,x` means four
   pieces, but is read as the letters i to iv, and gives 248 objects with a fragment each.
   `JE 5 I-III` gives 6,319, `JE 5 bis-ter` 12,064, and `JE 5aa-cc` 55. The invented fragments are
   then conserved as if they were facts. A division catches this slip by its count, but the register
   has nothing to check it against.
8. **Should a box such as `ditto` be refused?** With JE 2 in `ditto` under Box 1, and JE 4 in
   `ditto` under Box 2, both are recorded in one box called `ditto`, and a mend of them needs no
   `to`. Likewise a move of `JE 1 + JE 2` to `Box 7 + Box 8` puts both in one box of that name,
   though a renumbering pairs off such lists.
9. **Should a date in the future be refused?** A move to Box 2 that's dated `2932` for 1932 comes
   after every real note. So a move to Box 3 in 1950 is undone, and the piece is recorded in Box 2.
10. **Should a stray comma be caught where the register has other columns?** Under
    `number,fragments,box,description,site`, the hand-typed `JE 1,1,200,Box 1,Beads` records one
    fragment in a box called `200`, where 1,200 were meant. It's refused only if the row then has
    more cells than there are headings.
