import ./samples { day, rolling, trip }

// These are about a first-time visitor.
fn last(limits: [Limit], approved: [Trip], entry: Str) -> Day? {
  last_permitted_day(limits, History(approved), approved, day(entry))
}

fn earliest(limits: [Limit], approved: [Trip], planned: Trip) -> Day? {
  earliest_entry(limits, History(approved), approved, planned)
}

fn spoiled(limits: [Limit], approved: [Trip], added: Trip) -> List<Trip> {
  spoiled_trips(limits, History(approved), approved, added)
}

test "a stay may touch an approved trip at either end, but not lie in it" {
  march = trip("2027-03-10", "2027-03-19")
  expect last([:per_visit(30)], [march], "2027-03-01") == day("2027-03-10")
  expect last([:per_visit(30)], [march], "2027-03-10") == day("2027-03-10")
  expect last([:per_visit(30)], [march], each("2027-03-11", "2027-03-18")) is none
  expect last([:per_visit(30)], [march], "2027-03-19") == day("2027-04-17")
}

test "a stay can't run through an approved day trip" {
  day_trip = trip("2027-03-10", "2027-03-10")
  expect last([:per_visit(30)], [day_trip], "2027-03-01") == day("2027-03-10")
  expect earliest([:per_visit(30)], [day_trip], trip("2027-03-09", "2027-03-11"))
    == day("2027-03-10")
}

test "a trip in spring leaves enough days for one that's promised for summer" {
  summer = trip("2027-06-01", "2027-07-30")
  expect last([rolling(90, 180)], [summer], "2027-03-01") == day("2027-03-30")
  expect earliest([rolling(90, 180)], [summer], trip("2027-03-01", "2027-04-09"))
    == day("2027-10-29")
}

test "a day that's shared with an approved trip costs it nothing" {
  expect last([:yearly(19)], [trip("2027-03-10", "2027-03-19")], "2027-03-01") == day("2027-03-10")
  expect last([:yearly(18)], [trip("2027-03-10", "2027-03-19")], "2027-03-01") == day("2027-03-08")
}

test "a day counts toward a later trip to the very end of a window or a leap year" {
  eve = trip("2028-12-31", "2028-12-31")
  expect last([:yearly(1)], [eve], "2028-01-01") is none
  expect last([:yearly(1)], [eve], "2027-12-31") == day("2027-12-31")
  expect last([rolling(1, 10)], [eve], "2028-12-22") is none
  expect last([rolling(1, 10)], [eve], "2028-12-21") == day("2028-12-21")
}

test "an approved trip can be pushed over a limit before its last day" {
  expect last([:yearly(12)], [trip("2027-12-22", "2028-01-02")], "2027-08-01") == day("2027-08-02")
}

test "a later entry can be refused where an earlier one would be approved" {
  june = trip("2027-06-01", "2027-06-05")
  expect earliest([rolling(5, 10)], [june], trip("2027-05-26", "2027-05-26")) == day("2027-05-26")
  expect earliest([rolling(5, 10)], [june], trip("2027-05-27", "2027-05-27")) == day("2027-06-01")
}

test "a stay waits for a gap that's long enough" {
  approved = [trip("2027-03-20", "2027-03-25"), trip("2027-03-01", "2027-03-10")]
  expect earliest([:per_visit(30)], approved, trip("2027-03-01", "2027-03-11")) == day("2027-03-10")
  expect earliest([:per_visit(30)], approved, trip("2027-03-01", "2027-03-12")) == day("2027-03-25")
}

test "an approved trip can fill the end of the calendar" {
  final = trip("9999-12-20", "9999-12-31")
  expect earliest([:per_visit(30)], [final], trip("9999-12-21", "9999-12-22")) is none
  expect earliest([:per_visit(30)], [final], trip("9999-12-21", "9999-12-21")) == day("9999-12-31")
}

test "the spoiled trips are listed earliest first" {
  (may, first_of_may) = (trip("2027-05-01", "2027-05-05"), trip("2027-05-01", "2027-05-01"))
  (january, july) = (trip("2027-01-01", "2027-01-01"), trip("2027-07-01", "2027-07-01"))
  approved = [july, trip("2028-01-01", "2028-01-07"), may, january, first_of_may]
  expect spoiled([:yearly(7)], approved, trip("2027-03-01", "2027-03-01")) == [july]
  expect spoiled([:yearly(7)], approved, trip("2027-03-01", "2027-03-06"))
    == [first_of_may, may, july]
}
