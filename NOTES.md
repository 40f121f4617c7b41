# Notes

## Open questions
- **Does leaving and returning on one day begin a new visit?** The spec only says that the day counts once. Here it does begin one, so the per-visit count starts again, while the yearly and rolling counts carry on.
- **Should a past overstay bar the next trip?** Here it doesn't. Its days count like any others.
- **What if a record is dated after the planned entry?** The spec asks about the next trip, so here that visitor's answer is undecided. The old counter's verdict isn't held against it then, though its counted days are.
- **Which allowance did the old counter enforce?** The spec gives none, so it gets the user's yearly limit. Without one, it approves every stay.

## Rules that must always hold
1. A day counts once, even when someone leaves and returns on it.
2. An approved stay satisfies every limit on each of its days.
3. Nobody is given less than the limits allow: the day after the last permitted day would break a limit, and so would any entry before the earliest one.
4. A past trip with no exit record makes the answer undecided until staff resolve it.
5. No entry or exit record is lost, changed or made up in pairing.
6. A history is reported as misjudged exactly when the old counter's days or verdict differ from the new ones.
