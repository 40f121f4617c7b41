# Reviews

## 2027-01-07, after `--today`
Two bugs, both in reading the records. None was found in the counting or in `--today`.

### What I tried
- 45,000 generated rows, 5,800 of them under way, against a separate day-by-day model in Python:
  all three kinds of limit, the new year, leap days, same-day returns and missing records. Every
  verdict, date, "Days left", count and misjudged mark agreed.
- `--today` missing its value, twice, unreal, without `--plans`, and with `--visitor` or
  `--misjudged`. An exit of yesterday, of today and of 9999-12-31.
- Files that are empty, cut short, doubled, swapped, linked, piped or the program's own report. CR
  and CRLF, stray quotes, and 40 ways to type a name.
- A million records with 100,000 rows (7 s, 134 MB), one visitor with 400,000 records (2 s), and
  100 commuters with 365 rows each (1 s).

### Bug 1: ditto marks give one visitor's record to another, and the first is approved
    visitor,country,date,direction
    Ana Ruiz,Peru,2026-10-01,entry
    Ana Ruiz,Peru,2026-10-10,exit
    Emi Sato,",,
    Ana Ruiz,",2026-12-20,entry

Run with `--entry 2027-03-01 --days 30 --rolling 90/180`.

- **Right:** exit 1, as for other stray quotes, or else Ana undecided and Emi approved, as when
  `Peru` is written out. Ana's entry has no exit (SPEC.md), and no record may be lost or made up
  (NOTES.md, rule 5).
- **Seen:** exit 0 and no warning. Ana is **approved** for up to 90 days. Emi, who has never come,
  is undecided, because "the entry on 2026-12-20 has no exit record".
- With the marks in a last column, a first-time visitor vanishes. The header
  `visitor,date,direction,note` and the rows `Ana,,,"` and `Bo,,,"` give a report without Bo.

### Bug 2: some apostrophes and hyphens split a history, and an overstay is approved
    visitor,date,direction
    Sean O'Brien,2026-10-01,entry
    Sean O'Brien,2026-10-10,exit
    Sean O´Brien,2026-12-01,entry
    Sean O´Brien,2027-02-15,exit

The last two rows have ´ (U+00B4), which many European keyboards give for an apostrophe. Run with
`--rolling 90/180` and `--plans`, whose one row is `Sean O'Brien,2027-03-01,2027-03-30`.

- **Right:** refused, with a last permitted day of 2027-03-03, as when those rows have ’. By
  NOTES.md, names are one visitor's if they differ only in the shape of an apostrophe or a hyphen,
  or in invisible characters.
- **Seen:** **approved**, up to 2027-05-29. The second trip's 77 days aren't counted, and the other
  spelling is nowhere in the report.
- A history is also split by the apostrophes U+0060 (the backtick), U+02B9, U+02BB, U+201B, U+2032,
  U+A78C and U+FF07, by the hyphens U+2012, U+2014, U+2212, U+FE63 and U+FF0D, and by the control
  characters U+0000, U+001A, U+001F, U+007F and U+008D.

### For the owner to decide
These follow from README.md or NOTES.md, but could hurt someone. The first four use
examples/in_country.csv, with `--today 2027-01-07 --rolling 90/180`.
1. **Using the days left can spoil an approved trip.** Cy's stay to 2027-01-28 shows "Days left 41",
   and a trip from 2027-02-20 to 2027-03-11 is approved below it. If Cy stays those 41 days, that
   trip breaks the limit. The report gives no hint of it.
2. **A coming trip above the row under way stays undecided,** though the ticket asks for its answer.
   Staff who list promised trips first will meet this. The block tells them to resolve "the entry on
   2026-12-20 has no exit record", when the cure is to move the row.
3. **A refused row under way leaves every coming trip undecided,** even one in 2028, with that same
   advice. Each also counts as misjudged.
4. **Someone who stays past their planned exit gets no "Days left".** With an exit of 2027-01-06,
   Cy is undecided, as the ticket has it. An overstayer shows as `overstayed` only if the row's exit
   is today or later.
5. **Other spellings split a history,** such as Νίκος and ΝΙΚΟΣ (Greek capitals drop the accent),
   Ștefan and Ştefan, or a passport number in full-width digits. With `--plans`, the second visitor
   is never shown, so nobody can notice.
6. **Leaving and returning on one day restarts the per-visit count.** Under `--per-visit 45`,
   someone here since 2026-12-01 who does that on 2027-01-07 has 44 more days.
7. **`--visitor Bo --visitor Ana` drops Bo without a word,** though `--plans` or `--today` given
   twice is refused.
8. **Two unusual inputs are slow.** An exit of 9999-12-31, for "not known", takes 6 s for 1,000
   rows. 5,000 rows for one visitor, latest first, take 49 s.
