# Notes

## Open questions about the spec
- **Does the day of receipt count?** "From receipt to closing" doesn't say. Here it doesn't, and the
  day of closing does, so a request that's closed on the day it arrives took 0 days.
- **Are the first and last days of a tolled period tolled?** Here both are.
- **What if the log has a request that was closed before the year, or received after it?** It can be
  neither closed in the year nor pending at its end, so no filter may select it. It's left out
  before the filters run, and the report says how many were left out.
- **How many days has a pending request taken?** Here it's counted through the year's last day, even
  if the log shows that it was closed later.
- **Is the year a calendar year?** It is unless `--last-month` makes it a fiscal year.

## Rules that must always hold
1. A request's processing days are the business days from its receipt to its closing. No weekend,
   listed holiday or tolled day is counted, and every other day is.
2. A day that's tolled twice is left out only once, and no request takes a negative number of days.
3. Each request that a filter selects is counted exactly once, under its own track, as either closed
   or pending.
4. The median is the middle value, or the mean of the two middle values of an even count.
5. The 90th percentile is the value at the nearest rank, so it's an actual request's value.
6. A mistake in the log, the holidays or a filter stops the report and says where it is. It never
   turns into a wrong number.
