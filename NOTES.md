# Notes

## Open questions about the spec
- **Should a run take real time?** The spec doesn't say. It does here, as it would on real cells, so
  a program of an hour takes an hour, and the recorded times differ a little from run to run.
- **Should a large request be able to hold back small ones?** The spec says that a request succeeds
  exactly when it fits, so it can't. A large pulse may be skipped while small ones keep passing it.
- **Has each channel a patience of its own?** Here all have the same one, and it starts again for
  each pulse.

## Rules that must always hold
1. The channels never have more current reserved than the supply's limit.
2. Each reservation is spent by exactly one pulse or released, even if its channel fails partway.
3. A pulse never draws more than it reserved, and a cell draws nothing without a reservation.
4. A request succeeds exactly when the reserved total plus the request fits within the limit. So no
   channel is kept waiting for current that the supply can spare.
5. A release never takes the total below zero.
6. A pulse is skipped only once its channel's patience has run out, and every wait and skip is
   logged.
