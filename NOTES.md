# Notes

## Open questions
- **After an earlier day alone on a line, does `rain today` or `mist this morning` name its day?** For now only a day at the start of the line counts, since under a date in an old diary those words mean that date. The alternative is to write them on today.
- **Should a date that she refuses, alone on a line, make her wait for a day too?** For now it doesn't, as a refused line changes nothing. So the notes under `1/4/2026` or `April 1` still go on today.
- **When a merge makes an exception its couplet's own sign, does it go before she weighs the newer ones?** For now it does. With it in place no day fits, so strictly newest first she'd strike out every newer exception, however good, against rule 4.

## Rules that must always hold
1. A saying's hits and misses match the diary exactly, even after I correct the diary.
2. A day with no entry counts as neither a hit nor a miss.
3. The verse states the same conditions as the rule behind it, with my signs as with hers.
4. An exception is added only when a saying has failed, and only if it improves the saying's record. It's struck out only after a correction, and only if it no longer does.
5. She forecasts only by sayings that she hasn't retired, and that fit today's signs.
6. What she says she has written down isn't lost, and simulated weather never gets into my own notes.
7. She never brings back a saying that she would at once have to retire.
8. A refused line changes nothing.
9. Learning never changes what a note that she already accepts means, and no phrase ever means two things. After a rename, my sign's names mean what it became, and every other phrase means what it did.
10. Learning or unlearning changes no day and no saying. Neither they nor a rename leave one with a sign that she no longer knows.
11. Giving a sign a new name changes only wording. Every tally and forecast stays as it was.
12. After a rename, every day that had my sign has what it became, and keeps its weather and its other signs.
13. A saying that she has just judged and left standing gives no grounds to retire it.
14. After a merge, each exception that she weighed and kept made the record better when she weighed it.

## Other rules
- A day has one weather, which tests the signs of the day before. An entry with no weather tests nothing, and a sign that wasn't noted counts as not seen.
- A note adds its signs to the day, and replaces the weather if it names one. A line that she can't wholly follow, that both notes and strikes out one thing, or that's dated after today, is refused. So is a line for an earlier day that says "today" or "this", as in "this morning".
- A day alone on a line isn't a note. So `today` alone shows today's entry, and doesn't end her wait for a note that names its day.
- "Last night" has its own advice. Any other note with "last" in it is told to go under its own day only if it has no other fault.
- She knows 18 signs, by several names each, and takes no others but those that I teach her in my own notes.
- A sign of mine is like any of hers, on any day and under every rule here. In ties, and in a rule's wording, her signs come first, then mine in the order taught. One that's unlearned and learned again goes last.
- She prints a name as it was taught, in lower case, with one space for each hyphen or run of spaces. Its verse has it word for word, and she supplies the rhyme.
- A phrase matches a name if it has the same words in order, leaving out small words such as "a" and "the". She reads its words as in any note, so an "'s" is dropped. Nothing looser matches, in a note or after `unlearn` or `rename`.
- She refuses a name that she already understands, that would change the meaning of a line that she accepts (`wind`, because of `no wind`), that's a season ("springtime" too, as her verse calls it) or only small words, that has no, not, and, but, means, last, this, today or yesterday in it, or that begins with a command's word, leaving out small words. The orchard's commands count. A name may have "or" in it.
- After "means" comes one phrase that she takes for a weather or a sign, without "no", "not" or "last". The diary records the thing meant. If that phrase was itself another name, unlearning it leaves the new one alone.
- Another name can always be unlearned. A sign of mine goes, with its other names, only if no day has it and no saying, even a retired one, has it in its rule or history. What she knew from the start stays.
- In `rename OLD to NEW`, OLD is any name for a sign of mine, and the longest such if "to" comes more than once. She refuses a sign of hers or a weather as OLD, a weather as NEW, and every rename in the orchard.
- A new name follows the rules for names, but she may already take it for the same sign. The sign keeps its place in the order, and its other names apart from one that NEW matches. The old name becomes another name, listed last, unless NEW matches it.
- If NEW is a phrase for a different sign, as after "means", my sign becomes that one in the diary, the sayings and their histories, and frees its place among the 50. A day, a couplet or a list of exceptions that had both has it once, and a pair is worded in the usual order. All my sign's names become other names for that one, and are listed last, in the order that they had.
- That merging is one correction. She first strikes out any exception that has become a sign of its own couplet. If the saying's hits or misses have changed, she weighs all its other exceptions as after a correction, newest first, in retired sayings too. Then she judges what's left by the hits and misses that changed, trying its new misses for an exception from the oldest on, and brings back each such retired one that's due. She makes no new saying.
- Two sayings that come to one rule both stay, under their own numbers, and one agrees with the other in a forecast.
- A name that begins with "rename", taught before that was a command, stays in its book. It can be noted anywhere but at the start of a line, and has to be renamed or unlearned before `signs` can be copied to a new book.
- The `learn` lines of `signs`, and then the diary's lines, give the same diary in a new book.
- A "no" reaches only forwards. She refuses a line only where "and", "&" or "+" leads from a "no" or "not" phrase to one without.
- A wind is named for where it comes from, so she refuses "wind blowing north".
- A book that was edited by hand is taken on trust. A saying there that's marked as retired, with no retirement in its history, has none to be lifted.
- In the orchard she takes your word for what you saw.
- A saying has one sign, or a sign with another or with a season. An exception is a sign or a season.
- A tally counts the days before its saying was made, and a retired saying's goes on being counted. A better record is a strictly higher share of hits over the whole diary.
- She makes a saying when a combination comes true and has four hits, is right 72% of the time and clearly beats guessing, both overall and on the days that her unretired sayings for that weather don't cover. It mustn't have just missed four times running. Each time that a day's signs or the next day's weather are written, they bring in one saying at most: a retired one if any is due back, or else the best new one.
- A new saying must have hit three times running if a retired one foretells the same weather and their couplets share a sign. A season or an exception in common doesn't count. Until then she passes it over for the next best.
- After a miss she amends a saying if she can. Otherwise she retires it if it's right less than 60% of the time or has missed four times running, and defends it if not. A correction that changes its hits or misses does the same, but amends it only for a new miss. One with no hits left is retired.
- A new exception must excuse the miss at hand, at least two misses in all, and more than twice as many as the hits that it gives up, and must leave four hits and no grounds to retire the saying. She passes over one that doesn't, and goes on looking in her usual order. A failing saying in an older book waits until she next judges it.
- An exception excuses a day if the couplet alone misses on it, and the day has the exception's sign or season. When a line makes that untrue of some day, she weighs the exception again with the others in place, and strikes it out unless the record is better with it. She weighs the newest first, and those of retired sayings too. The saying is then judged as after any correction, by the hits and misses that changed, and not at all if none did. A miss that the exception had excused is new. A struck exception may be earned again.
- When a line changes a retired saying's hits or misses, she brings it back if neither the whole diary, nor its weather up to and including the last day that had tested it, just before or just after the line that last retired it, gives grounds to retire it. A retirement from an older book goes by its date instead. She does so for every such saying, and then looks for one to bring in as usual.
- Otherwise a retired saying comes back after three hits running, if it's as good as a new one must be. She looks when it hits, and when a correction changes its hits or misses.
- A change to a saying is dated by the latest day that she has heard of, even if it came of correcting an earlier one.
- When sayings disagree, she goes by the highest (hits + 1) / (hits + misses + 2), and then by the oldest.
- One `stay` is at most 366 days, since each day recounts the diary. It can be repeated.
