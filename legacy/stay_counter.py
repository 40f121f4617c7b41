"""The consulate's older stay counter.

It pairs a visitor's entry and exit records into trips, and counts their days by calendar year.
The counting has known faults, which are kept so that the new command can find whom they affect:
a day that two trips share counts twice, a trip with a missing record counts as nothing, and the
only limit is a yearly one.
"""
from collections import Counter, namedtuple
from datetime import date

ENTRY = "entry"
EXIT = "exit"

Record = namedtuple("Record", "date direction")
Trip = namedtuple("Trip", "entry exit")


def pair_records(records):
    """Returns one visitor's trips, oldest first, with None for each record that's missing.

    Records have no time of day, so those of one date are taken in the order given.
    """
    trips = []
    for record in sorted(records, key=lambda record: record.date):
        if record.direction == ENTRY:
            trips.append(Trip(record.date, None))
        elif trips and trips[-1].exit is None:
            trips[-1] = Trip(trips[-1].entry, record.date)
        else:
            trips.append(Trip(None, record.date))
    return trips


def days_by_year(trips):
    """Adds up the trips' days in each calendar year, including the days of entry and exit."""
    days = Counter()
    for trip in trips:
        if trip.entry is None or trip.exit is None:
            continue
        for year in range(trip.entry.year, trip.exit.year + 1):
            first = max(trip.entry, date(year, 1, 1))
            last = min(trip.exit, date(year, 12, 31))
            days[year] += (last - first).days + 1
    return dict(days)


def may_stay(trips, planned, yearly_limit):
    """Says whether each year of the planned trip stays within the limit, if there is one."""
    if yearly_limit is None:
        return True
    days = days_by_year([*trips, planned])
    years = range(planned.entry.year, planned.exit.year + 1)
    return all(days[year] <= yearly_limit for year in years)
