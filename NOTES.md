# Notes

## Rules that must always hold
1. A day counts once, even when someone leaves and returns on it.
2. An approved stay satisfies every limit on each of its days. With `--plans`, that's still so if the visitor takes all their approved trips.
3. Nobody is given less than the limits and their approved trips allow: the day after the last permitted day would break a limit, or overlap an approved trip or push it over a limit, and so would any entry before the earliest one.
4. A record with no partner, whether an entry or an exit, makes the answer undecided until staff resolve it, with no dates and no new counts. The one exception is the entry of a trip that's under way, for its own row and, once that's approved, for the rows below it.
5. Reading a file and pairing its records never lose, change or make up a row. If a file is accepted, that holds whatever its quotes and line endings.
6. A history, or a row of the plans, is reported as misjudged exactly when the old counter's days or verdict differ from the new ones. Only the days are compared if complete records run past the planned entry.
7. Every row of the plans is judged once, and no row changes the answer to a row above it or to another visitor.
8. `--today` changes no answer for a visitor who has no row under way.
9. "Days left" always agrees with "Last permitted day".
10. Names that differ only in the ways that README.md lists are one visitor's, in the records, in the plans and for `--visitor`.

## Other rules
### Counting
- Leaving and returning on one day begins a new visit, so the per-visit count starts again, while the yearly and rolling counts carry on. With only `--per-visit 45`, someone can be in the country on 89 days in a row, and then do it again.
- The earliest entry is never before the planned one.
- A past overstay doesn't bar the next trip. Its days count like any others.
- A record that's dated after the planned entry makes the answer undecided, even the entry of a trip that's under way.
- The old counter gets the lowest of the user's yearly limits. Without one, it approves every stay.

### The plans
- A repeated row is another trip. It overlaps the first if that was approved, unless it's a day trip, which is approved again and counts once.
- A row's last permitted day and earliest entry are those with which it would be approved, beside the approved trips above it.
- "Limited by" gives the limits that one more day would break on that day, and then the approved trips that the longer stay would overlap or push over a limit. Those come earliest first, and of two with one entry day, the shorter first.
- "Count on entry day" includes the approved trips' days up to that day. "Days in" goes by finished trips in the records, and the old counter knows nothing of other plans.
- A row that's under way has "Days left" in place of "Earliest entry". Once it's approved, another with the same entry date is an ordinary row.
- An earlier record with no partner leaves even a row that's under way undecided. It has no "Days left" then, and its own entry isn't listed as one to resolve.
- "Still here?" comes straight after the line that lists the last entry. A block that only says that the records run to that entry's date doesn't have it.
- The whole file is checked, even the rows that `--visitor` leaves out. Plans with no rows give a report of 0 trips.

### The files
- One row that can't be read stops the whole run, even a row of empty cells. Other columns are ignored, but no two may have the same heading.
- A message about a row of the plans names their file, and one about the records doesn't.
- A repeated row of the records isn't merged. It shows up as a record with no partner, unless a day trip's entry and exit are both repeated in turn. That's two trips on one day, which the old counter miscounts. A repeated exit can also close an entry on its own day, as a day trip.
- A file is only taken for lines that stray quotes have joined if the three needed headings are on the header's first line.
- Dates lie in the years 1 to 9999.

### Names
- The Turkish ı and İ count as i, so "Sıla" and "Sila" are one visitor. A letter from another alphabet makes a second visitor, however alike it looks.
- The apostrophes are U+0027, U+0060, U+00B4, U+02B9, U+02BB, U+02BC, U+2018, U+2019, U+201B, U+2032, U+A78C with its capital U+A78B, and U+FF07.
- The hyphens are U+002D, U+2010 to U+2014, U+2212, U+FE63 and U+FF0D.
- The invisible characters are those that Unicode calls default ignorable, and control characters that aren't space. None of them counts as a letter.

### The options
- `--visitor` refuses a name that isn't in the records, so that a slip can't pass as a first-time visitor. If it's given twice, only the last one counts.
- A limit that could limit nobody, such as `--yearly 366` or `--rolling 180/90`, is refused. A limit of 0 days bars entry.
