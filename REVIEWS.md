# Reviews

## 2027-01-08, at 5e9f4e1
Tried on the built program, with `--notes` unless the orchard is named:
- 1,516 random renames and merges in 180 books, with corrections between them. After each, the diary, rules and tallies were checked against a separate count, and `signs` and the diary were copied to a new book. All agreed.
- A book that's cut short, empty, someone else's JSON, behind a link, or moved while in use. Four sessions at once, and one during a long import. No entry was lost.
- Odd wording, CR LF, bad UTF-8, an 18 MB line, seven settings of TZ, the year 0, and the orchard in 9999.
- Diaries of 5 to 30 years, in mixed and in dry climates, and the program piped into itself.

### Bugs
**1. Last evening's sunset is written on today, and she forecasts by it.**
- Input: `red sky last evening`. So too `last evening's red sunset`, and `the last sunset was red`.
- Right answer: a refusal, as `red sky last night` gets, or an entry for yesterday. "Last evening" can only be yesterday's, and README.md says that such signs go under `yesterday`. "Last night" is refused so that one sunset can't land on either of two days.
- What it did: `Diary, 2027-01-08: red sunset.`, which is today, with no warning. The sunset is then tested against the wrong day's weather. In a book with "fair weather the day after red sunset", she went on to say "Look for fair weather tomorrow. No. 1 says so", though that sunset spoke of today. Likewise `2026-04-02 rain, red sunset last evening` puts the sunset on April 2.

**2. Ten years of notes from a dry climate take two minutes to pipe in.**
- Input: what this prints, piped into a new book. It has 50 taught signs, 14 signs a day, and 80% fair days.

      import random, datetime
      dice = random.Random(1)
      hers = "ringed moon,low swallows,stars,still air,red dawn,dew,smoke,south wind,high swallows,red sunset,north wind,mist,frogs,geese,cows,bees,cat,knee".split(",")
      mine = [f"omen {a}{b}" for a in "bcdfg" for b in "abcdefghij"]
      for sign in mine: print("learn", sign)
      for n in range(3650):
          weather = "fair" if dice.random() < 0.8 else dice.choice(["rain", "rain", "frost"])
          print(datetime.date(2017, 1, 2) + datetime.timedelta(n), ", ".join([weather] + dice.sample(hers + mine, 14)))

- Right answer: the same book in seconds. README.md offers piping in a file, and with 45% fair days, one of the same size takes 26 s.
- What it did: it took 124 s, and a note typed in a second session meanwhile waited 64 s for the book. Five such years take 34 s. Ten years of her own signs alone, 10 a day with 85% fair days, take 49 s. A single note in the finished book is still quick, at 0.04 s.

### For the owner to decide
These follow README.md and NOTES.md, or aren't ruled out by them, but could hurt a user.

- **After a merge, she can forecast by a saying that's mostly wrong.** Any amendment spares a saying, however poor its record stays, and a merge can bring many misses at once. Teach `rooks` and `crows`, and write the ticket's "April with `crows`". Give May 1 to 30 `rooks`, with fair and frost by turns, and `dew` on May 1 and 2. After `rename crows to rooks`, the note `rooks` gets "Look for rain tomorrow. No. 1 says so, and it has 10 hits, 27 misses." It stands until it's next tested. In the random merges, 160 sayings were left standing with grounds to retire them, 90 of them with more misses than hits. Should she retire one that still fails after its amendment?
- **What's meant as a new name can be a merge, which can't be undone.** She takes `bees`, `cows`, `frogs`, `cat`, `smoke` and `stars` alone for signs of hers. So after `learn busy bees`, the line `rename busy bees to bees` turns every day of busy bees into hiding bees, their opposite. She says so only afterwards. Should a merge be confirmed, or be possible to take back?
- **The whole output of `signs`, piped into a new book, notes a sign that nobody saw.** `echo signs | tmp/main --notes --book a.json | tmp/main --notes --book b.json` writes `aching knee` on today in b.json, because "knee." is on a line by itself. README.md says to copy just the `learn` lines.
- **Some phrases are taken for more than they say.** `2026-04-01 no heavy rain`, after `2026-04-01 light rain`, strikes out the day's rain. `wind gone round from the north` notes a north wind, `cat on the step` a washing cat, and `cows by the hedge` lying cows. She does print the entry each time.
- **A book that's moved during a session is silently started afresh.** The next note goes into a new, empty book under the old name. The moved one is unharmed.

## 2027-01-08, at 53c429d
A second look, where the first review didn't go. Tried on the built program:
- A separate model of NOTES.md's rules for making, amending, shortening, retiring and bringing back sayings, with the search's figures taken from the code. It was run against 1,000 random books, 245,000 lines in all, written forwards, backwards and shuffled, with slips and corrections. Every final rule, history, tally, list of days and order of forecasts agreed. That covers 2,726 sayings made, 1,493 amendments, 132 struck exceptions and 554 lifted retirements, but only 3 comebacks for three hits running.
- Books of both kinds saved by three earlier versions (dfce0a6, 60aece7 and afb9da0). All read the same now.
- Ten years of notes, with her own signs only, piped in newest first, shuffled, twice over, signs before weather, and after a note for today, and then forgotten a day at a time. Each took under 4 s. The sixtieth `stay 366` in one orchard took under 2 s.
- A kill during an import, a save that runs out of room, and a book that's private, a folder, a pipe, a dangling link, or has one date twice. Nothing that she had printed was lost, and the private book stayed private.
- Huge numbers and seeds, other ways to write a date, comma-separated lines, and a byte-order mark.

### Bugs
No new one found. The program hasn't changed since the review above, so its two are still open.

### For the owner to decide
These follow README.md and NOTES.md, or aren't ruled out by them, but could hurt a user.

- **In a file with each date on a line of its own, every note lands on today.** Pipe in the five lines `frost`, `2026-04-01`, `fair, ringed moon`, `2026-04-02` and `rain, low swallows`. She accepts them all, and the whole diary is then `2027-01-08: rain, ringed moon, low swallows`. April has no entries, and today's frost is overwritten. She does print each entry with its date. Should a date with nothing after it be refused?
- **One note for today, typed before old notes are piped in, lets a retired saying come back after one hit.** Write the ticket's "April with `ringed moon`", and carry it on to May 15, with `fair` after the next four ringed moons and `rain` after the fifth. Then note `ringed moon` today. No. 1 was retired on May 11 for four misses running, so she makes no forecast. Type today's line first instead, and she brings it back on May 14's single hit, and says "Look for rain tomorrow". The diaries are the same, and nothing was corrected. The retirement is dated today, so later hits count as having come before it. Over ten years of notes she brought sayings back 57 times, against 9 without that first line. Should filling in later days be able to lift a retirement?
- **She retires a good couplet for its exception's sake.** From 2026-03-01, give every third day a ringed moon, and make each day `fair` unless it's said to rain. Five are followed by rain, and then two with `dew` aren't. Then, four times over, five with `dew` are followed by rain and one without isn't. She retires No. 1 at 5 hits, 4 misses, while `why 1` says "The couplet alone would have 25 hits, 6 misses". New days never strike out an exception, and she never makes the same couplet twice. Here she made a saying for spring only in its place. Should she weigh the exceptions before she retires a saying?
- **A refused line in a piped file is easy to miss, and hard to find.** `2026-04-21 fair, ringd moon` loses the whole day, and `2026-04-31 rain` gets only "Give me a real day". Neither answer gives the line or its date, there's no count of refusals at the end, and the exit code is 0.
- **`forget` doesn't say what it rubbed out.** It answers `no entry` whether the day was full or empty. So a slip in the date loses another day's notes, with nothing on the screen to type back in.
- **Smaller things.** A curly apostrophe, as in `there’s mist on the hill`, is refused where a straight one is accepted. A saying whose other hits were all rubbed out goes on forecasting with "1 hit, 0 misses". If a second session types `next` in the orchard, the first one's signs go on a morning that it hasn't been shown.
