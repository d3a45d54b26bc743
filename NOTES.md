# Notes

## Open questions
- Should a soft hyphen, U+00AD, part two words in a remark, as other invisible marks do? It's taken
  not to, since it marks where one word may be broken, and a hyphenated "im-possible" would be
  doubt. So "perhaps" is missed if nothing but a soft hyphen parts it from another word.

## Rules that must always hold
1. No fragment is lost or invented. The count in the register survives every division and mend.
2. Every physical piece is in exactly one box and one object, though an object's pieces may be in
   different boxes.
3. A join that's only possible never makes two objects one. A join or a mend between numbers whose
   remark has doubt changes no piece's component, object or box.
4. Every old number leads to all its present pieces, and to no others.
5. Notes take effect in date order. One that can't be followed changes nothing, and is reported.
6. A run never leaves a mix of old and new records, and never removes a file that it didn't write.
7. A report of uncertain order never changes where anything is recorded.
8. A number, once given, leads to the same fragments whatever notes follow.
9. A renumbering changes no piece's count or box, nor which pieces share a component or an object.
10. Sheets with no renumbering give the same records as they did before there was such a note. This
    gives way to the rules below for ditto marks, the register's ranges of letters and doubt.
11. The finding list has a piece just once under each number, however often it has borne it.
12. A renumbering never leaves two pieces with the same number.
13. Sheets in which no find goes back give the same records and reports as they did before one
    could. This gives way as rule 10 does, and to the rules for a piece that goes back by itself and
    for the report when a find can't go back.

## Other rules
Numbers and boxes
- Case, extra spaces and the script of the digits don't matter in a number or a box. Leading zeros
  and dots do, so `JE 045`, `JE 45` and `J.E. 45` are three numbers. A space that splits a word or a
  run of digits isn't an extra one, so `Box 1 2` isn't `Box 12`.
- The records write a number in one way, so `j.e.45` is `J.E. 45` and `SR 4 / 12` is `SR 4/12`.
- One hyphen after the first digit makes a range, so `14-30` is always a range. `KV-62` and
  `14-3-22` are single numbers, and a range of the latter is written `14-3-22 to 25`.
  `14-3-22-25` is one number, and `14-30 to 35` is refused.
- What may be two numbers is refused, such as `JE 1 JE 2`, `JE 1 et 2`, `JE 1..5` or `JE1/JE2`. So
  between a number's digits there may be Latin letters, or single dots, slashes or hyphens with any
  letters, and spaces only beside a dot or a slash. Write `Tomb 5 no. 12` as `Tomb 5/12`.
- A range has to rise, and spans at most 100,000 numbers, so that a slip can't fill memory.
- A range's ends have to agree about leading zeros, so `JE 009-11` is read and `JE 9-011` is
  refused.
- In a list, each number has its own series. `JE 5 + 6` names `JE 5` and `6`.
- Latin letters at the end of a number are always a part's, even `bis` or the `ff` of `JE 100ff`.
  After z come aa and ab.
- In the register, a range of letters is refused if either end is past `az`, or it's `i-v`, `i-x` or
  `v-x`, in any case or spelling. Single numbers, and ranges in the notes, may have any letters.
- A cell that holds only spaces and invisible marks is blank.
- A sheet is refused if any cell that isn't blank, even a heading or one in a column that's ignored,
  begins with a line break or the sheet's separator. Spaces and invisible marks before that don't
  count. Such a cell is what two quotation marks make when they're typed for ditto.
- A column that's read may have its heading only once. The register's other columns may repeat.
- A register row needs a box. Write something like `unlocated` if none is known.
- A number that's entered twice, or both whole and as lettered parts, is reported. All its entries
  are kept and it leads to all of them, but a note that names it is set aside.

Notes
- A month or a year counts as its first day. Notes of the same day go in the order of their rows.
- The notes may have no other columns, since one such as `certainty` could change their meaning.
- A note that names a number which doesn't exist on its date is set aside.
- A division needs at least two parts, with new letters, that add up to the whole. They start in its
  box. Parts of `JE 5b` take further letters of `JE 5`, such as `JE 5d` and `JE 5e`.
- What's been mended, or already divided, can't be divided. Nothing undoes a mend or a join.
- A mend takes all the fragments of each number. To mend part of a bag, divide it first.
- A note may name a divided number only while its parts are together: in one box for a move, one
  object for a join, or one component for a mend. A possible join may always name it, and so may a
  doubted join or mend.
- A move is made but reported if its `from` isn't the recorded box. So is a move with no `from`,
  if it takes a piece out of a box where a note of overlapping date put it, even if that was before
  the piece was divided or mended.
- A mend that has a `to` is weighed like a move with no `from`. It's made, and reported once for
  each number that it takes out of a box where a note of overlapping date put it. A move with a
  `from` before the mend confirms the order.
- A move or a mend that names the box a piece is already in doesn't hide an earlier note that put it
  there. Of those notes, the one whose date can be latest counts, and the report gives its row. A
  note that names the box again and ties with it takes its place. For a divided number, the notes of
  all its parts are weighed.
- A `join` whose remark has a question mark, or a common word of doubt in English, French or Arabic,
  is kept as a possible join and reported. [src/remarks.stet](src/remarks.stet) lists the words.
  They count even in "no doubt", and whatever invisible marks stand in them or beside them. A mark
  may be all that parts two words, unless it's a soft hyphen. The Persian yeh and kaf, U+06CC and
  U+06A9, count as the Arabic letters.
- So is a `mend` of two or more numbers with such a remark, which is reported as a `doubted mend`.
  It moves nothing, even if it has a `to`, and needs none. A mend of one number is made whatever its
  remark. Apart from a renumbering's, no other remark is interpreted.
- May is doubt unless a year follows it, with or without a day between. A year is exactly four
  digits, from 1800 to 2099. A day is 1 to 31 in one or two digits, perhaps with st, nd, rd or th
  straight after them. Digits may be in any script. Only spaces, line breaks, commas, dots, hyphens
  and slashes may stand between these, and nothing has to. A dash isn't a hyphen here, and
  invisible marks are ignored.

Renumbering
- A `renumber` needs `as`, which no other action uses. The sheet is refused if `numbers` and `as`
  differ in length, either repeats a number, `as` has one number both with and without letters, or
  the row has `parts`, `from` or `to`.
- The new number becomes the piece's present number. Its register row, description, mends and joins
  carry over, and so do the notes that put it in its box.
- A number that's in lettered parts is renumbered part by part, wherever they're stored. Each
  present part keeps its letters, and the new number leads to them all. A part that had been divided
  again gets no new number, so if `JE 5b` is in parts, `JE 5` as `CG 9` makes no `CG 9b`.
- One part may be renumbered by itself. It takes the new number as it's written, so `JE 5a` as
  `CG 9` makes plain `CG 9`.
- New numbers may have letters. `TR 1 + TR 2` as `JE 9a-b` joins nothing, but `JE 9` leads to both,
  and counts as being in lettered parts.
- Moves, mends, joins and possible joins may use old and new numbers alike. A later division letters
  only the new number.
- A note that uses a new number before it's given is `too early`. Its report blames a division only
  if divisions made all the numbers that came too early.
- A find may go back to an earlier number, whether the register or a note first gave it. Ignoring
  letters, no piece may bear that number just before the note's turn, and it has to lead to all the
  pieces that the note gives it to, and to no others. So one part of a bag can't take the bag's old
  number.
- Besides that, a piece may go back to a lettered number that it has itself borne and doesn't bear
  now, whatever the other parts bear. The note has to write those letters. What the whole that it
  was divided from bore doesn't count, and a number that's since been divided isn't a piece.
- Each piece that goes back takes letters that the number has never had, or that were given to that
  very piece. That holds both for letters that are written and for those that a part keeps.
- Going back is otherwise like any renumbering. The cancelled number is then an old one, and the
  find may go back to that too.
- If any pair can't be followed, the whole note is set aside, with one report. Besides an unknown
  number, the reasons are these. Where several apply, any one is given.
  - `number in use`: the new number, ignoring letters, is in the register or was given by an earlier
    note, and the find can't go back to it. If, ignoring letters, it already leads to a piece that
    the note gives it to, the report says that the find can't go back to it. Otherwise, if it's in
    the register, the report warns that the find may be counted twice, and gives the first row with
    that very number, or else with any letters.
  - `already renumbered`: the old number leads to a piece that has been renumbered since that number
    was last given. The report gives the number that the piece bore when the note's turn came. A
    division that names such a number is set aside likewise. Going back gives the plain number
    again, but only the letters that the pieces then take. So `JE 9a` is still an old number if its
    piece came back as `JE 9c`, or if it was in parts when they came back. Plain `JE 9` is an old
    number just while one of its pieces bears another, ignoring letters.
  - `already divided`: the old number is in parts, and the new one has letters.
  - `named twice`: two of the old numbers lead to the same piece.
  - `ambiguous number`: the old number, or one of its parts, was entered twice.
  - `doubted renumbering`: the remark has doubt, judged as for a join.

Records
- An object or a component is named after its lowest present number, with its register row added if
  that number was entered twice. Its description lists those of the entries that it came from. Fewer
  digits count as lower, even against leading zeros, so `JE 10` comes before `JE 009`.
- The output folder is replaced whole, so it's refused if it holds an input, or anything but the six
  tables as a run wrote them. They're known by the checksums that each run leaves beside them in
  `.remodel-checksums`, so a table that's been edited, or has no checksum, has to be moved away
  first. The folder above it has to exist, and it can't be a link or be given as `.`.
- The refusal names each table that's been edited, and says to move it out and run again. Any other
  file, even a table with no checksum, is refused first, as someone else's.
- The tables get a new file's usual permissions on each run. To keep them private, restrict the
  folder by its mode. A run keeps that, but drops the folder's access list.
- The finding list and the contradictions are meant for a spreadsheet. They start with a byte-order
  mark, and a `'` guards a formula, or a number such as `14-3-22` that would become a date. One with
  a month's name, such as `MAR 12`, isn't guarded.

Settled by the owner
- The lettered parts of a number aren't one object until a join or a mend says so. Otherwise two
  sherds from one bag, mended into two different jars, would make those jars one object. But the
  parts of a number that was already joined stay in its object.
- The count beside a range is for each number, and not for the whole range.
- The row of a bag that was never counted is refused. A guess would be conserved as if it were a
  fact.
- No collections system is named, so the records are plain CSV tables.
- A file that another program saves in the output folder in the few milliseconds between the last
  check and the swap is lost. That gap in rule 6 is acceptable.
- It's right to refuse an edited table, or a folder of tables with no checksums.
- A remark with none of the listed signs of doubt, such as "to be checked", isn't reported.
- A division whose date overlaps an earlier join isn't reported. The join names the undivided
  number, so it came first.
- `JE 1201/1202` is one number, since it's written like `SR 4/11234`.
- A find can't go back with letters that once meant other fragments. After `TR 1-2` has been
  `JE 9a-b`, `TR 2 + TR 1` as `JE 9a-b` is `number in use`, by rule 8.
- Rule 13 doesn't cover a note that tries to go back, but is set aside for another fault. If
  `JE 10 + JE 11` as `TR 1 + TR 3` fails only for TR 3, the report names TR 3.
- What README.md lists under "What can still go wrong" stays as it is.
