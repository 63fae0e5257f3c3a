# List the holidays of every year in which one of the requests was open.
2025-12-25 Christmas Day
2026-01-01 New Year's Day
2026-01-19 Martin Luther King Jr. Day
2026-06-19 Juneteenth
2026-07-03 Independence Day (observed)
2026-11-26 Thanksgiving Day
2026-12-25 Christmas Day
