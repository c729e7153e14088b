# Notes

## Open questions
- **What is a better record?** Taken to be a strictly higher share of hits over the whole diary. An exception must also excuse more misses than it gives up hits.
- **Does a tally count the days before its saying was made?** Yes, since it has to match the diary exactly.

## Rules that must always hold
1. A saying's hits and misses match the diary exactly, even after I correct the diary.
2. A day with no entry counts as neither a hit nor a miss.
3. The verse states the same conditions as the rule behind it.
4. An exception is added only when a saying has failed, and only if it improves the saying's record.
5. She forecasts only by sayings that she hasn't retired, and that fit today's signs.
6. What she says she has written down isn't lost, and simulated weather never gets into my own notes.
