id,component,referred_in,track,received,closed,tolled
25-088,licensing,no,simple,2025-11-03,2025-11-14,
25-104,licensing,no,complex,2025-12-15,2026-01-30,2026-01-05..2026-01-09
26-001,licensing,no,simple,2026-01-05,2026-01-09,
26-002,licensing,yes,simple,2026-01-12,2026-01-26,
26-003,enforcement,no,expedited,2026-02-02,2026-02-02,
26-004,licensing,no,simple,2026-03-02,2026-03-20,2026-03-04..2026-03-10;2026-03-09..2026-03-12
26-005,enforcement,no,complex,2026-06-01,2026-07-10,
26-006,licensing,no,complex,2026-11-16,,2026-12-01..
26-007,enforcement,yes,simple,2026-12-21,2027-01-05,
