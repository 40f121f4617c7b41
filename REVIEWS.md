# Reviews
Bugs 1 to 3 and point 9 have since been fixed. So has point 10, apart from 山田 太郎 and 山田太郎. The rows
of points 2 to 4 stay undecided, and now say what to do.

## 2027-01-07, after `--today`
Two bugs, both in reading the records. None was found in the counting or in `--today`.

### What I tried
- 45,000 generated rows, 5,800 of them under way, against a separate day-by-day model in Python:
  all three kinds of limit, the new year, leap days, same-day returns and missing records. Every
  verdict, date, "Days left", count and misjudged mark agreed.
- `--today` missing its value, twice, unreal, without `--plans`, and with `--visitor` or
  `--misjudged`. An exit of yesterday, of today and of 9999-12-31.
- Files that are empty, cut short, doubled, swapped, linked, piped or the program's own report. CR
  and CRLF, stray quotes, and 40 ways to type a name.
- A million records with 100,000 rows (7 s, 134 MB), one visitor with 400,000 records (2 s), and
  100 commuters with 365 rows each (1 s).

### Bug 1: ditto marks give one visitor's record to another, and the first is approved
    visitor,country,date,direction
    Ana Ruiz,Peru,2026-10-01,entry
    Ana Ruiz,Peru,2026-10-10,exit
    Emi Sato,",,
    Ana Ruiz,",2026-12-20,entry

Run with `--entry 2027-03-01 --days 30 --rolling 90/180`.

- **Right:** exit 1, as for other stray quotes, or else Ana undecided and Emi approved, as when
  `Peru` is written out. Ana's entry has no exit (SPEC.md), and no record may be lost or made up
  (NOTES.md, rule 5).
- **Seen:** exit 0 and no warning. Ana is **approved** for up to 90 days. Emi, who has never come,
  is undecided, because "the entry on 2026-12-20 has no exit record".
- With the marks in a last column, a first-time visitor vanishes. The header
  `visitor,date,direction,note` and the rows `Ana,,,"` and `Bo,,,"` give a report without Bo.

### Bug 2: some apostrophes and hyphens split a history, and an overstay is approved
    visitor,date,direction
    Sean O'Brien,2026-10-01,entry
    Sean O'Brien,2026-10-10,exit
    Sean O´Brien,2026-12-01,entry
    Sean O´Brien,2027-02-15,exit

The last two rows have ´ (U+00B4), which many European keyboards give for an apostrophe. Run with
`--rolling 90/180` and `--plans`, whose one row is `Sean O'Brien,2027-03-01,2027-03-30`.

- **Right:** refused, with a last permitted day of 2027-03-03, as when those rows have ’. By
  NOTES.md, names are one visitor's if they differ only in the shape of an apostrophe or a hyphen,
  or in invisible characters.
- **Seen:** **approved**, up to 2027-05-29. The second trip's 77 days aren't counted, and the other
  spelling is nowhere in the report.
- A history is also split by the apostrophes U+0060 (the backtick), U+02B9, U+02BB, U+201B, U+2032,
  U+A78C and U+FF07, by the hyphens U+2012, U+2014, U+2212, U+FE63 and U+FF0D, and by the control
  characters U+0000, U+001A, U+001F, U+007F and U+008D.

### For the owner to decide
These follow from README.md or NOTES.md, but could hurt someone. The first four use
examples/in_country.csv, with `--today 2027-01-07 --rolling 90/180`.
1. **Using the days left can spoil an approved trip.** Cy's stay to 2027-01-28 shows "Days left 41",
   and a trip from 2027-02-20 to 2027-03-11 is approved below it. If Cy stays those 41 days, that
   trip breaks the limit. The report gives no hint of it.
2. **A coming trip above the row under way stays undecided,** though the ticket asks for its answer.
   Staff who list promised trips first will meet this. The block tells them to resolve "the entry on
   2026-12-20 has no exit record", when the cure is to move the row.
3. **A refused row under way leaves every coming trip undecided,** even one in 2028, with that same
   advice. Each also counts as misjudged.
4. **Someone who stays past their planned exit gets no "Days left".** With an exit of 2027-01-06,
   Cy is undecided, as the ticket has it. An overstayer shows as `overstayed` only if the row's exit
   is today or later.
5. **Other spellings split a history,** such as Νίκος and ΝΙΚΟΣ (Greek capitals drop the accent),
   Ștefan and Ştefan, or a passport number in full-width digits. With `--plans`, the second visitor
   is never shown, so nobody can notice.
6. **Leaving and returning on one day restarts the per-visit count.** Under `--per-visit 45`,
   someone here since 2026-12-01 who does that on 2027-01-07 has 44 more days.
7. **`--visitor Bo --visitor Ana` drops Bo without a word,** though `--plans` or `--today` given
   twice is refused.
8. **Two unusual inputs are slow.** An exit of 9999-12-31, for "not known", takes 6 s for 1,000
   rows. 5,000 rows for one visitor, latest first, take 49 s.

## 2027-01-07, a second look
One more bug, which takes an unlikely file. Point 9 below is likelier to do harm. Bugs 1 and 2 are
still open, since the code hasn't changed. The numbers carry on from above.

### What I tried
- 9,600 histories with `--entry` and `--days`, against a separate day-by-day model, around the years
  1, 1582, 1900, 1970, 2000, 2100 and 9999, with repeated limits and limits of 0. All agreed, and
  `--plans`, `--visitor` and `--misjudged` gave the same answers.
- Acting on the report, 18,000 times: moving a row to its last permitted day or earliest entry, and a
  day beyond, reordering approved trips, and recording the exit of a trip under way. No surprises.
- Two stray quotes in every pair of cells of a small file, with the columns in every order, in
  records and in plans (11,520 files with no first-time visitor's row). Nothing was lost.
- What spreadsheets save: byte-order marks, UTF-16, semicolons, blank headings, 16,000 columns,
  shifted cells, an 8 MB note and mixed line endings. Names that imitate the report's own lines.
- Odd numbers, option orders and file names, closed input and output, a misleading Python
  environment, and a moved or linked program. Four runs at once, a slow reader, and killing Python
  or emptying the records during a run, none of which changed the report.

### Bug 3: stray quotes swallow a record unnoticed if the line ends in a lone CR
    printf 'visitor,date,direction,note\nAna,2026-10-01,entry,\n' > r.csv
    printf 'Ana,2026-10-10,exit,"\rAna,2026-12-20,entry,"\n' >> r.csv
    tmp/main r.csv --entry 2027-03-01 --days 30 --rolling 90/180

- **Right:** exit 1, as with `\n` or `\r\n` there, or with that CR and no quotes. README.md says that
  a file is refused if stray quotes have put a record's date and direction inside one cell, and by
  rule 5 of NOTES.md no record is lost.
- **Seen:** exit 0 and no warning. Ana is **approved** for 90 days, though her last entry has no exit.
- The plans lose a row in the same way. With Ana as a first-time visitor and `--rolling 90/180`, the
  file below gives a report of two trips, both approved. The April trip is gone, and with it counted
  the June one is refused.

      printf 'visitor,entry,exit,note\nAna,2027-03-01,2027-03-10,"\r' > p.csv
      printf 'Ana,2027-04-01,2027-05-30,"\nAna,2027-06-01,2027-07-30,\n' >> p.csv

It needs both stray quotes and mixed line endings, with every lone CR between the quotes.

### For the owner to decide
9. **A record in the wrong cells is dropped without a word.** Any row with an empty date and
   direction lists a first-time visitor, whatever else it holds. Lines that were pasted into a
   spreadsheet's first column are saved like the last two here:

       visitor,date,direction
       Ana,2026-10-01,entry
       Ana,2026-10-10,exit
       "Ana,2026-12-01,entry",,
       "Ana,2027-02-15,exit",,

   With `--rolling 90/180`, the plan `Ana,2027-03-01,2027-03-30` is **approved** up to 2027-05-29,
   and the report shows nothing odd. With those cells split, it's refused after 2027-03-03. A record
   that has slipped into spare columns, as in `Ana,,,2026-12-20,entry`, is lost too.
10. **A ditto mark for a name is a visitor,** when a spreadsheet saves it (`""""`) or it's curly (”).
    A trip with that mark on both its rows isn't counted for the person above. Spacing splits a
    history too: "Ruiz, Ana" and "Ruiz,Ana", "Jean-Luc" and "Jean - Luc", or 山田 太郎 and 山田太郎.
11. **A repeated exit can hide a missing one,** though NOTES.md says that a repeated row shows up.
    Ana enters on 2026-12-01, and leaves and returns on 2026-12-20. If that exit is appended again,
    it closes her open entry as a day trip, and she's approved. Real records could look just the same.
12. **A planned trip that was never taken still counts,** even with `--today`. On 2027-01-07, a row
    from 2026-10-01 to 2026-12-25 with no records is approved, and under `--rolling 90/180` it cuts a
    trip from 2027-01-10 to 4 days. Staff who keep one plans file have to remove such rows.
13. **"Count on entry day" leaves out approved trips later in the year.** Under `--yearly 60`, with 60
    days approved in June and July, a refused day in March shows "1 of 60 days per calendar year".
14. **Two inputs are slower than README.md suggests.** It gives 2 to 5 seconds for 50,000 trips at 200
    for each visitor. Listed latest first and with `--yearly`, they took 8 to 17 s, as did the drivers
    of test/run.sh. And 1,000 records with an exit of 9999-12-31, for "not yet left", took 37 s and
    printed 263 MB, with a line for every year.
