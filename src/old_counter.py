"""Answers the port in old_counter.stet, by converting to and from the old module's types."""
import stay_counter
from stet import Direction, Pair


def to_record(crossing):
    is_entry = crossing.direction == Direction.entry
    return stay_counter.Record(crossing.date, stay_counter.ENTRY if is_entry else stay_counter.EXIT)


def to_trips(pairs):
    return [stay_counter.Trip(pair.entry, pair.exit) for pair in pairs]


def pair(crossings):
    trips = stay_counter.pair_records(map(to_record, crossings))
    return [Pair(trip.entry, trip.exit) for trip in trips]


def days_by_year(pairs):
    return stay_counter.days_by_year(to_trips(pairs))


def approves(pairs, entry, exit, yearly_limit):
    return stay_counter.may_stay(to_trips(pairs), stay_counter.Trip(entry, exit), yearly_limit)


def approves_each(pairs, stays, yearly_limit):
    trips = to_trips(pairs)
    planned = [stay_counter.Trip(stay.entry, stay.exit) for stay in stays]
    return [stay_counter.may_stay(trips, trip, yearly_limit) for trip in planned]
