# Notes

## Rules that must always hold
1. A saying's hits and misses match the diary exactly, even after I correct the diary.
2. A day with no entry counts as neither a hit nor a miss.
3. The verse states the same conditions as the rule behind it, with my signs as with hers.
4. An exception is added only when a saying has failed, and only if it improves the saying's record. It's struck out only after a correction, and only if it no longer does. Each one that she weighs and keeps makes the record better when she weighs it.
5. She forecasts only by sayings that she hasn't retired, and that fit today's signs.
6. What she says she has written down isn't lost, and simulated weather never gets into my own notes.
7. A saying that she has just made, brought back, or judged and left standing is never failing.
8. A refused line changes nothing.
9. Learning never changes what a note that she already accepts means, and no phrase ever means two things. After a rename, my sign's names mean what it became, and every other phrase means what it did.
10. Learning or unlearning changes no day and no saying. Neither they nor a rename leave one with a sign that she no longer knows.
11. Giving a sign a new name changes only wording. Every tally and forecast stays as it was.
12. After a rename, every day that had my sign has what it became, and keeps its weather and its other signs.
13. In my own notes, a note that she accepts is true of its day afterwards. No day changes unless a line is about that day or renames a sign.

## Other rules

### Notes and days
- A day has one weather, which tests the signs of the day before. An entry with no weather tests nothing, and a sign that wasn't noted counts as not seen.
- A note adds its signs to the day, and replaces the weather if it names one. She refuses a line that she can't wholly follow, that both notes and strikes out one thing, or that's dated after today. So too a line for an earlier day that says "today" or "this", as in "this morning".
- Only a note with a day at the start of its line ends her wait for one. `rain today` and `mist this morning` are refused meanwhile, and `today` alone just shows today's entry. A date that she refuses starts no wait.
- "Last night" has its own advice. Any other note with "last" in it is told to go under its own day only if it has no other fault.
- She knows 18 signs, by several names each. A wind is named for where it comes from, so she refuses "wind blowing north".
- In the orchard she takes my word for what I saw, and refuses `learn`, `unlearn` and `rename`. One `stay` is at most 366 days, since each day recounts the diary.

### Sayings
- A saying's couplet has one sign, or a sign with another or with a season. An exception is a sign or a season. No saying is ever removed, and only a rename changes its couplet.
- A tally counts the days before its saying was made, and a retired saying's goes on being counted. A better record is a strictly higher share of hits over the whole diary.
- **Failing.** A saying is failing if it has no hits, is right less than 60% of the time or has missed four times running.
- **Making.** She makes a saying, with no exceptions, when a combination comes true and has four hits, is right 72% of the time and clearly beats guessing, both overall and on the days that her unretired sayings for that weather don't cover. If a retired one foretells the same weather and their couplets share a sign, it must also have hit three times running, or she passes it over for the next best. A season or an exception in common doesn't count.
- Each time that a day's signs or the next day's weather are written, they bring in one saying at most: a retired one that has hit three times running, if any is due back, or else the best new one.
- **Judging.** She judges a standing saying whenever its hits or misses change. She amends it for a new miss if she can, and tries those that a merge brings from the oldest on. Otherwise she retires it if it's failing, and defends it against a miss if not.
- **Amending.** She adds one exception at a time, after the others. It must excuse the miss at hand, at least two misses in all, and more than twice as many as the hits that it gives up, and must leave four hits and a saying that isn't failing. She takes the best that does.
- **Weighing.** She weighs an exception with the others in place, and strikes it out unless the record is better with it. She takes the newest first, in retired sayings too. A miss that a struck exception had excused is new, and the exception may be earned again.
  - She weighs one when a line means that it no longer excuses some day. It excuses a day if the couplet alone misses on it, and the day has the exception's sign or season. So new days, and additions to old ones, never cost a saying an exception.
  - In a merge, an exception that has become a sign of its own couplet goes first. Then, if the saying's hits or misses have changed, she weighs all the others.
- **Bringing back.** There are two ways back for a retired saying.
  - When its hits or misses change, she lifts its retirement if it's failing neither on the whole diary nor on the weather up to and including the last day that had tested it, just before or just after the line that last retired it. She does so for every such saying, before she looks for one to bring in.
  - Otherwise it comes back after three hits running, if it's as good as a new one must be. She looks when it hits, and when a correction changes its hits or misses.
- A change to a saying is dated by the latest day that she has heard of, even if it came of correcting an earlier one.
- When sayings disagree, she goes by the highest (hits + 1) / (hits + misses + 2), and then by the oldest.

### Signs of mine
- In ties, and in a rule's wording, her signs come first, then mine in the order taught. One that's unlearned and learned again goes last.
- She prints a name as it was taught, in lower case, with one space for each hyphen or run of spaces. Its verse has it word for word.
- A phrase matches a name if it has the same words in order, leaving out small words such as "a" and "the". She reads its words as in any note, so an "'s" is dropped. Nothing looser matches, in a note or after `unlearn` or `rename`.
- She refuses a name that she already understands, that would change the meaning of a line that she accepts (`wind`, because of `no wind`), that's a season ("springtime" too, as her verse calls it) or only small words, that has no, not, and, but, means, last, this, today or yesterday in it, or that begins with a command's word, leaving out small words. The orchard's commands count. A name may have "or" in it.
- After "means" comes one phrase that she takes for a weather or a sign, without "no", "not" or "last". The diary records the thing meant. If that phrase was itself another name, unlearning it leaves the new one alone.
- A sign of mine is unlearned with its other names. It has to stay while any saying, even a retired one, has it in its rule or its history. What she knew from the start stays.
- In `rename OLD to NEW`, OLD is any name for a sign of mine, and the longest such if "to" comes more than once. She refuses a sign of hers or a weather as OLD, and a weather as NEW.
- A new name follows the rules for names, but she may already take it for the same sign. The sign keeps its place in the order, and its other names apart from one that NEW matches. The old name becomes another name, listed last, unless NEW matches it.
- If NEW is a phrase for a different sign, as after "means", it's a merge. My sign becomes that one in the diary, the sayings and their histories, and frees its place among the 50. A day, a couplet or a list of exceptions that had both has it once, and a pair is worded in the usual order. All my sign's names become other names for that one, and are listed last, in the order that they had.
- A merge is one correction. It makes no new saying, but brings back every retired one that it has made due. Two sayings that come to one rule both stay, under their own numbers, and one agrees with the other in a forecast.

### Books
- A book of my own notes doesn't open as an orchard's, or the other way round.
- An older book opens as it is. A failing saying there stands until she next judges it, and a retirement goes by its date in place of the last day that had tested it. A name that begins with "rename" can be noted anywhere but at the start of a line, and has to be renamed or unlearned before `signs` can be copied to a new book.
- A book that was edited by hand is taken on trust. A saying there that's marked as retired, with no retirement in its history, has none to be lifted.
