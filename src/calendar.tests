import ./samples { day }

expect first_day == day("0000-01-01") and last_day == day("9999-12-31")
expect start_of_year(day("2024-12-31")) == day("2024-01-01")
expect start_of_year(day("2025-01-01")) == day("2025-01-01")
expect total_days == last_day - first_day + 1
expect read_date("0001-01-01") == Date { year: 1, month: 1, day: 1 }
expect read_date("0000-12-31") is none and read_date("2027-02-29") is none
