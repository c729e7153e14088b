# The Orchard Almanac

An old peach grower turns your daily observations into rhymed weather sayings. She quotes them to forecast tomorrow, and defends, amends or retires them as the seasons test them.

    Take an old woman's word: when the sunset is red,
    You'll have fair skies tomorrow, with nothing to dread.
    If the moon wears a ring, though, forget what I said.

## Running it

    stet build
    tmp/main            # mornings in a simulated orchard, kept in orchard.json
    tmp/main --notes    # your own notes, by the real calendar, kept in notes.json

`--book FILE` keeps the book elsewhere, and `--seed N` chooses the orchard for a new one. Each orchard has hidden laws of its own, and a few that last only a year. This makes the saying above:

    echo 'stay 50' | tmp/main --seed 3 --book tmp/demo.json

| Type | To |
|-|-|
| `rain, low swallows, ringed moon` | note today's weather and signs, and hear her forecast |
| `2026-04-30 frost, still air` or `yesterday frost` | write up an earlier day. A file of such lines can be piped in, and each line of it needs its own date |
| `2026-04-30` or `yesterday` | see that day's entry |
| `no low swallows`, `forget 2026-04-30` | strike out a mistake, or a whole day |
| `sayings`, `why 1` | read the almanac, or one saying's rule, history, hits and misses |
| `forecast`, `diary`, `diary 30`, `signs`, `help`, `quit` | do as they say |
| `learn a rainbow`, `learn cloudy means fair` | in your own notes: teach her a sign of your own, or another name for a weather or a sign |
| `unlearn rainbow` | take back another name, or a sign that no day or saying has |
| `rename rainbw to a rainbow`, `rename burr to ringed moon` | give a sign of yours a new name, or merge it into a sign that she knows |
| `all`, `look`, `next` | in the orchard: note every sign, look again, or come back tomorrow |
| `stay 60`, `away 5` | in the orchard: let days pass with everything noted, or with no entries |

When you correct a slip, she strikes out an exception that no longer helps, and lifts a retirement that has lost its grounds.

A sign that you teach her is like any of hers, and she finds the rhyme for it:

    When you've noted rooks and you have busy ants to show,
    There'll be rain by tomorrow, so hang up your hoe.

After `rename`, the sign's old names still work. A new name changes only the wording. A merge is a correction, so if it changes a saying's hits or misses, she weighs all its exceptions again and judges what's left. It can't be undone, since the diary no longer says which days had which sign.

`signs` ends with a `learn` line for each name. Type those into a new book, and then the diary's lines, to get the same diary.

## Limits
- The seasons are northern, in your own notes too: spring is March to May, summer June to August, autumn September to November, and winter the rest.
- A date on a line of its own isn't a heading. In your own notes, after an earlier day alone on a line, she refuses every note that doesn't begin with its day, as `today frost` does. That lasts until she accepts one that does, or the run ends. Commands work as usual.
- A date that she can't read, such as `1/4/2026` or `April 1`, is refused, and the notes under it go on today.
- In your own notes, she refuses any note with the word "last" in it, such as `red sky last night`, `red sky last evening` or even `the last stars are bright`. Leave the word out, and put an evening's signs under their own day, such as `yesterday`, and an overnight frost or rain under today. `red sky at night` is today's. In the orchard, last night's sunset is one of the morning's signs.
- She refuses a line in which "and", "&" or "+" leads from a "no" or "not" phrase to one without its own, such as `no dew and mist`. Write `no dew, mist`, `mist and no dew` or `no dew and no mist`.
- A book takes 50 signs of yours, and any number of other names. A name is one to four words of the letters a to z, and 30 characters at most. She says why if she refuses one, and NOTES.md lists the reasons.
- `no wind` notes still air and strikes out both winds. `still air` strikes out nothing.
- Piping in ten years of notes with many signs a day can take over a minute.

## What's proved, and where each proof stops
Two jobs are only tested, and every rule below relies on them:
- Reading a line: what its words mean, which day, sign or saying it's about, and whether it's refused. That includes the word "last", and when a note has to name its day.
- What she prints, apart from the verses: tallies, lists of days, news, histories and the lines of `signs`.

**Tallies.** A tally's hits and misses are exactly the diary's days that fit the rule and were followed by its weather, or by other weather. A day with no entry counts as neither. The seasons go by the months above.

**Exceptions.** A saying starts with none. Writing a day never removes a saying or changes its couplet.

If a correction means that an exception no longer excuses some day, she weighs it again, the newest first. She strikes it out unless the share of hits is strictly higher with it. New days, and additions to old ones, never strike one out.

She adds one exception at a time, at the end, and only for a new miss. It excuses that miss, raises the share of hits, leaves no grounds to retire the saying, and meets the figures in NOTES.md. If a saying that isn't retired has such an exception to be found, she adds one.
- Only tested: that she chooses the best of several.

**Making, retiring and bringing back.** She retires a saying only if it's failing: it has no hits, is right less than 60% of the time or has missed four times running. When a saying's hits or misses change, she never leaves it standing and failing, whether or not she has amended it. One that's failing in an older book stands until they do change.

A new saying has at least four hits, is right at least 72% of the time and hasn't just missed four times running. If it foretells the same weather as a retired one and their couplets share a sign, it has hit three times running.

When a retired saying's hits or misses change, she brings it back if it's failing neither on the whole diary nor on the weather up to the last day that had tested it, just before or after the line that retired it. A retirement from an older book goes by its date. Any other that she brings back has hit three times running and has a new saying's figures. She never brings back one that's failing.
- Only tested: that she makes a saying, or brings one back for three hits, whenever one is due, and which she chooses. Also that she lifts retirements first, that a new saying beats guessing and adds to her others, and the dates in a history, including that of a retirement.

**Verse.** A verse is made of the phrases for its rule's signs, season and weather, with a line for each exception in turn. Each verse that she quotes belongs to a saying whose number she has just given. The shorter verse after she strikes out an exception is proved only to state the rule in her news.
- Only tested: that the phrases mean what they should, rhyme, and have a taught name word for word. Also that the shorter verse is the right saying's, that `sayings` lists them all, that `why N` shows No. N, and that No. 1's verse isn't put under No. 12. A listener with its own phrasebook hears back every possible couplet, and every exception with every ending, for her signs and four taught ones.

**Forecasts.** A forecast draws on every saying that isn't retired and fits the day, and on no other. The verse that she quotes is the leading one's.
- Only tested: that the day is today, which saying leads, and the words round the verse, such as the weather to look for.

**The diary.** Writing a day's entry changes no other day, and no line is taken as a note for a day after today. A note takes a sign off its day only by striking it out, and adds none that it doesn't name. A line that she can't follow, or a note that she refuses, changes nothing. Neither kind of book opens as the other, or turns into it.

In your own notes, a note that she accepts is written on the day that she takes it to be for. That day then has all that the note saw, and nothing that it struck out. A day changes only when a line is about that day or renames a sign, and the orchard's commands change nothing.
- Only tested: that a note leaves the weather alone unless it names it, that `forget` empties a day, and that the orchard's commands keep what you've noted in the orchard.

**Teaching.** `learn` adds one phrase, which meant nothing to her before and isn't just "wind". Every phrase that she understood means what it did, with or without a "no". Learning and unlearning change no day and no saying, and nothing at all in the orchard or when they're refused. Only `learn`, `unlearn` and `rename` change what she has been taught.

Unless you rename it, a sign of yours keeps its name while a day has it, or a saying has it in its rule or history. When a sign is unlearned, its other names go too. Unlearning gives no name a new meaning.
- Only tested: that she learns or unlearns when she should, that the phrase learned is the name that you typed and means what you said, and that unlearning takes away no unrelated name. Also the limit of 50, that whole lines keep their meanings, that only signs that she knows get into the diary and the sayings, and the order of ties.

**Renaming.** Only a sign of yours is renamed, and never in the orchard. A rename that's refused changes nothing. Afterwards, every day that had your sign has what it became in its place, and keeps its weather and its other signs. No other day gains or loses anything. Every phrase for your sign means what it became, and every other that she understood means what it did.

No saying is made or removed. Each keeps its weather and conditions, with the one sign in place of the other. She may strike out an exception that's now a sign of the couplet. If the saying's hits or misses have changed, she then weighs all the rest, the newest first, and keeps just those that raise the share of hits when they're weighed. She strikes out no others. She adds exceptions, retires sayings and brings them back by the rules above.

If what your sign became was in no day and no saying, as with a new name, she has no news. Every saying keeps its tally, stays retired or not, and fits the same days.
- Only tested: that your sign becomes what you asked for, and that she then understands the new name. Also which renames are merges, that a new name really is in no day or saying, that the same saying leads a forecast, that a day or a rule has a sign just once, that an exception which is now in its couplet does go, the order of a pair, and that a merge frees a place.

**Saving.** An answer is printed only after a save has succeeded.
- Only tested: that what's saved is the changed book, that it reads back the same, and that it survives a kill, a power cut and two sessions at once.
- Checked at run time: that a book's file has the right form. Its sayings and names are then taken on trust, so the proofs don't cover one that was edited by hand.

The orchard's weather is only tested too. For what she prints, src/audit.tests spends two years in each of three orchards, and checks each day's verses, tallies, news and forecast against a diary of its own. test/taught.py recounts the sayings of five years with 50 taught signs, before and after merging some.
