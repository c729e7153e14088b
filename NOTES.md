# Notes

## Open questions
- **Should correcting a slip undo what it did to a saying?** For now, only its tally. An exception that two mistyped days brought about stays after they're corrected, even if it then excuses no miss and gives up hits. A saying that a mistyped fourth miss retired stays retired until it has three hits running. The alternative is to drop an exception, or lift a retirement, once its grounds are gone.
- **Which day does last night belong to?** Today, as in the orchard, where she's told of last night's sunset in the morning. So in your own notes, one sunset goes on two different days if you type `red sunset` that evening or `red sunset last night` the next morning. The alternative is to put "last night" on yesterday, or refuse it.
- **How far does "no" reach?** To the next comma, "and" or "but". So `no dew and mist` notes mist. `no wind` notes still air, and doesn't strike out a north or south wind. The alternative is to refuse both.
- **May a narrower saying replace a retired one at once?** For now, yes, since a retired saying covers no days. If "ringed moon" is retired for four misses running, one hit can bring in "spring and ringed moon" with the very same record. That gets round the three hits that a return takes, and keeps the old saying out. It takes a diary whose trials all fall in one season, or all share a second sign.
- **What is a better record?** Taken to be a strictly higher share of hits over the whole diary. An exception must also excuse the miss at hand, at least two misses in all, and more than twice as many as the hits that it gives up, and must leave four hits. Once added, it stays.
- **Does a tally count the days before its saying was made?** Yes, since it has to match the diary exactly. A retired saying's goes on being counted too.
- **May people bring signs of their own?** No. She knows 18, by several names each, since each needs a clause that scans and rhymes.
- **Where is the orchard?** In the north: spring is March to May, in your own notes too.

## Rules that must always hold
1. A saying's hits and misses match the diary exactly, even after I correct the diary.
2. A day with no entry counts as neither a hit nor a miss.
3. The verse states the same conditions as the rule behind it.
4. An exception is added only when a saying has failed, and only if it improves the saying's record. It's never dropped or replaced.
5. She forecasts only by sayings that she hasn't retired, and that fit today's signs.
6. What she says she has written down isn't lost, and simulated weather never gets into my own notes.

## Other rules
- A day has one weather, which tests the signs of the day before. An entry with no weather tests nothing, and a sign that wasn't noted counts as not seen.
- A note adds its signs to the day, and replaces the weather if it names one. A line that she can't wholly follow, that both notes and strikes out one thing, or that's dated after today, is refused and changes nothing. So is a line for an earlier day that says "today" or "this", as in "this morning".
- A wind is named for where it comes from, so she refuses "wind blowing north".
- In the orchard she takes your word for what you saw.
- A saying has one sign, or a sign with another or with a season. An exception is a sign or a season.
- She makes a saying when a combination comes true and has four hits, is right 72% of the time and clearly beats guessing, both overall and on the days that her unretired sayings for that weather don't cover. It mustn't have just missed four times running. Each time that a day's signs or the next day's weather are written, they bring in one saying at most: a retired one if any is due back, or else the best new one.
- After a miss she amends a saying if she can. Otherwise she retires it if it's right less than 60% of the time or has missed four times running, and defends it if not. A correction that changes its hits or misses does the same, but amends it only for a new miss. One with no hits left is retired.
- A retired saying comes back after three hits running, if it's as good as a new one must be. She looks when it hits, and when a correction changes its hits or misses.
- A change to a saying is dated by the latest day that she has heard of, even if it came of correcting an earlier one.
- When sayings disagree, she goes by the highest (hits + 1) / (hits + misses + 2), and then by the oldest.
- One `stay` is at most 366 days, since each day recounts the diary. It can be repeated.
