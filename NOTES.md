# Notes

## Open questions
1. Is it right to refuse a file whose header and rows all have a line break in one middle column? The rule about a comma and a line break isn't enough for rule 11. A header that ends in `"note`, above `Ana",2026-12-20,entry,`, swallows that row with no comma in the cell. So such a file is refused too, as described below.

## Rules that must always hold
1. A day counts once, even when someone leaves and returns on it.
2. An approved stay satisfies every limit on each of its days. With `--plans`, that's still so if the visitor takes all their approved trips.
3. Nobody is given less than the limits and their approved trips allow: the day after the last permitted day would break a limit, or overlap an approved trip or push it over a limit, and so would any entry before the earliest one.
4. A past trip with no exit record makes the answer undecided until staff resolve it. A trip that's under way isn't a past one.
5. No entry or exit record is lost, changed or made up, in reading the file or in pairing.
6. A history, or a row of the plans, is reported as misjudged exactly when the old counter's days or verdict differ from the new ones. Only the days are compared if complete records run past the planned entry.
7. Every row of the plans is judged once, and no row changes the answer to a row above it or to another visitor.
8. Without `--today`, and for a visitor with no row under way, every answer is the same as if there were no such option.
9. "Days left" always agrees with "Last permitted day".
10. Names that differ only in the ways that are listed below are one visitor.
11. If a file is accepted, no row of it has been swallowed by another, whatever its quotes and line endings.

## Other rules
- Leaving and returning on one day begins a new visit, so the per-visit count starts again, while the yearly and rolling counts carry on. With only `--per-visit 45`, someone can be in the country on 89 days in a row, and then do it again.
- A past overstay doesn't bar the next trip. Its days count like any others.
- A record that's dated after the planned entry makes the answer undecided, even the entry of a trip that's under way. The old counter's verdict isn't held against it then, though its counted days are.
- The old counter gets the lowest of the user's yearly limits. Without one, it approves every stay.
- Visitors go by name. A misspelling, a dropped accent ("EMILE" for "Émile"), a letter from another alphabet or another order of names makes a second visitor. Two people with one name are counted as one, unless something in the `visitor` column tells them apart.
- An exit with no entry record also makes the answer undecided, and so does a visitor's being still in the country, except for a row that's under way and the rows below an approved one.
- While a record is missing, the new counter gives no dates and no counts, and any verdict of the old one is a misjudgment.
- Names are one visitor's if they differ only in case, in how an accent was typed, in the kind or amount of space around their words, in space beside a comma or a hyphen, in invisible characters, or in the shape of an apostrophe or a hyphen. That holds in the records, in the plans and for `--visitor`.
  - The Turkish ı and İ count as i, so "Sıla" and "Sila" are one visitor.
  - The apostrophes are U+0027, U+0060, U+00B4, U+02B9, U+02BB, U+02BC, U+2018, U+2019, U+201B, U+2032, U+A78C with its capital U+A78B, and U+FF07.
  - The hyphens are U+002D, U+2010 to U+2014, U+2212, U+FE63 and U+FF0D.
  - The invisible characters are those that Unicode calls default ignorable, and control characters that aren't space.
- The records are refused if a name has no letter or digit, in any script. Apostrophes and invisible characters aren't letters.
- A repeated row isn't merged. It shows up as a record with no partner, unless a day trip's entry and exit are both repeated in turn. That's two trips on one day, which the old counter miscounts. A repeated exit can also close an entry on its own day, as a day trip.
- One row that can't be read stops the whole run, even a row of empty cells. Other columns are ignored, but no two may have the same heading.
- A row whose own date and direction are empty is refused if it holds both a date and a direction elsewhere. Each has to be a whole cell, or a whole part of one between commas, semicolons or tabs, ignoring case and surrounding space.
- Either file is refused if any cell, headings included, has both a comma and a line break (LF or CR), even if it's an honest note.
- Either file is refused if the header and every row could each be lines of one width that stray quotes have joined. That takes a line break in the same middle column of them all, with the three needed headings on the header's first line.
- `--visitor` refuses a name that isn't in the records, so that a slip can't pass as a first-time visitor. If it's given twice, only the last one counts.
- A limit that could limit nobody, such as `--yearly 366` or `--rolling 180/90`, is refused. A limit of 0 days bars entry.
- Dates lie in the years 1 to 9999.
- A repeated row of the plans is another trip. It overlaps the first if that was approved, unless it's a day trip, which is approved again and counts once.
- Of two approved trips with one entry day, "Limited by" gives the shorter first.
- The whole plans file is checked, even the rows that `--visitor` leaves out. Plans with no rows give a report of 0 trips.
- A row that's under way is undecided if an earlier record has no partner. It has no "Days left" then, and its own entry isn't listed as one to resolve.
- With `--plans`, a block that lists the visitor's last record, an entry, as one to resolve has a "Still here?" line straight after it. No other block has one, not even one that says that the records run to that entry's date. The line changes no verdict, count or total.
