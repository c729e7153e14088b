# The Orchard Almanac

An old peach grower turns your daily observations into rhymed weather sayings. She quotes them to forecast tomorrow, and defends, amends or retires them as the seasons test them.

    Take an old woman's word: when the sunset is red,
    You'll have fair skies tomorrow, with nothing to dread.
    If the moon wears a ring, though, forget what I said.

## Running it

    stet build
    tmp/main            # mornings in a simulated orchard, kept in orchard.json
    tmp/main --notes    # your own notes, by the real calendar, kept in notes.json

`--book FILE` keeps the book elsewhere, and `--seed N` chooses the orchard for a new one. Each orchard has hidden laws of its own, and a few that last only a year. This makes the saying above:

    echo 'stay 50' | tmp/main --seed 3 --book tmp/demo.json

| Type | To |
|-|-|
| `rain, low swallows, ringed moon` | note today's weather and signs, and hear her forecast |
| `2026-04-30 frost, still air` or `yesterday frost` | write up an earlier day. A file of such lines can be piped in |
| `no low swallows`, `forget 2026-04-30` | strike out a mistake, or a whole day |
| `sayings`, `why 1` | read the almanac, or one saying's rule, history, hits and misses |
| `forecast`, `diary`, `diary 30`, `signs`, `help`, `quit` | do as they say |
| `learn a rainbow`, `learn cloudy means fair` | in your own notes: teach her a sign of your own, or another name for a weather or a sign |
| `unlearn rainbow` | take back another name, or a sign that no day or saying has |
| `rename rainbw to a rainbow`, `rename burr to ringed moon` | give a sign of yours a new name, or merge it into a sign that she knows |
| `all`, `look`, `next` | in the orchard: note every sign, look again, or come back tomorrow |
| `stay 60`, `away 5` | in the orchard: let days pass with everything noted, or with no entries |

When you correct a slip, she strikes out an exception that no longer helps, and lifts a retirement that has lost its grounds.

A sign that you teach her is like any of hers, and she finds the rhyme for it:

    When you've noted rooks and you have busy ants to show,
    There'll be rain by tomorrow, so hang up your hoe.

After `rename`, the sign's old names still work. A new name changes only the wording. A merge is a correction, so she judges each saying whose hits or misses it changes. It can't be undone, since the diary no longer says which days had which sign.

`signs` ends with a `learn` line for each name. Type those into a new book, and then the diary's lines, to get the same diary.

## Limits
- The seasons are northern, in your own notes too: spring is March to May, summer June to August, autumn September to November, and winter the rest.
- In your own notes, she refuses a line that says "last night" or "last night's". Put that evening's signs under `yesterday`, and an overnight frost or rain under today. `red sky at night` is today's. In the orchard, last night's sunset is one of the morning's signs.
- She refuses a line in which "and", "&" or "+" leads from a "no" or "not" phrase to one without its own, such as `no dew and mist`. Write `no dew, mist`, `mist and no dew` or `no dew and no mist`.
- A book takes 50 signs of yours, and any number of other names. A name is one to four words of the letters a to z, and 30 characters at most. She says why if she refuses one, and NOTES.md lists the reasons.
- `no wind` notes still air and strikes out both winds. `still air` strikes out nothing.

## What's proved, and where each proof stops
**Tallies.** A tally's hits and misses are exactly the diary's days that fit the rule and were followed by its weather, or by other weather. A day with no entry counts as neither. The seasons go by the months above.
- Only tested: that the tallies and days that she prints are those that were counted, and are the right saying's.

**Exceptions.** A saying starts with none. Writing a day never removes a saying or changes its couplet. She weighs again just those exceptions that no longer excuse some day that they did, the newest first, and strikes out each unless the share of hits is strictly higher with it. New days, and additions to old ones, never strike one out. She may then add one exception after those that are left, and only for a miss that the saying didn't have before this writing. It excuses that miss, raises the share of hits in the diary as it then stands, and meets the figures in NOTES.md. If an unretired saying has such an exception to be found, she adds one.
- Only tested: that she chooses the best of several, and that her news and a saying's history name the ones that she struck out.

**Making, retiring and bringing back.** When a day is written, she retires a saying only if it has no hits, is right less than 60% of the time or has missed four times running. She keeps such a saying only if she has just amended it, or if none of its hits and misses changed. A saying that she makes has at least four hits, is right at least 72% of the time and hasn't just missed four times running. If it foretells the same weather as a retired one and their couplets share a sign, it has hit three times running.

When a retired saying's hits or misses change, she brings it back if neither the whole diary nor the days up to its latest retirement give grounds to retire it. Any other that she brings back has hit three times running and has a new saying's figures. She never brings back one that she would at once have to retire.
- Only tested: that she does make a saying, or bring one back for three hits, when it's due, which she chooses, that she lifts retirements first, that it beats guessing and adds to her other sayings, and its history.

**Verse.** A verse is put together from the phrases for its rule's omens and weather, with a line for each exception in turn. Each verse that she quotes, in `sayings`, `why`, a forecast or her news, is that of a saying whose number is in the words just before it. The one case apart is the shorter verse after she strikes out an exception, which is proved only to state the rule that her news carries, under that news's number.
- Only tested: that the shorter verse is that saying's, that the phrases mean what they should, and rhyme, that they have a taught name word for word, that `sayings` lists them all, that the number is the whole of the one printed (No. 1, and not No. 12), and that `why N` shows No. N. A listener with its own phrasebook hears back every possible couplet, and every exception with every ending, for her signs and four taught ones.

**Forecasts.** A forecast draws on every saying that isn't retired and fits the day, and on no other. The verse that she quotes is the leading one's.
- Only tested: that the day is today, which saying leads, and the words round the verse, such as the weather to look for and which other sayings agree.

**The diary.** Writing a day's entry changes no other day, and no line is taken as a note for a day after today. A note loses no sign unless it strikes it out, and adds none that it doesn't name. A line that she can't follow changes nothing. In a book of your own notes, a note that she accepts is written on its day, which then has all that the note saw and nothing that it struck out. There, a day changes only when a line is about that day or renames a sign, and the orchard's commands change nothing. Neither kind of book opens as the other, or turns into it.
- Only tested: how typed words are understood and which lines are refused, which day a line is about, that a note leaves the weather alone unless it names it, and that the orchard's commands keep what you've noted there.

**Teaching.** She learns a name only if its words, without the small ones, meant nothing to her before, and aren't just "wind". After `learn`, every phrase that she understood means what it did, with or without a "no". Learning and unlearning change no day and no saying, and nothing at all in the orchard or when they're refused. No other line but a rename changes what she has been taught. Unless you rename it, a sign of yours keeps its name while a day has it, or a saying has it in its rule or history. When one goes, its other names go too, and unlearning gives no name a new meaning.
- Only tested: which other names she refuses, that she does learn or unlearn a name when she should and takes it for the right thing, the limit of 50, that whole lines keep their meanings, that only signs that she knows get into the diary and the sayings, the order of ties, the days and sayings that a refusal gives, and the lines of `signs`.

**Renaming.** Only a sign of yours is renamed, and never in the orchard. A rename that's refused changes nothing. Afterwards, every day that had your sign has what it became in its place, and keeps its weather and its other signs, and no day gains a sign otherwise. Every phrase for your sign means what it became, and every other that she understood means what it did.

No saying is made or removed. Each has the same weather and conditions, with the one sign in place of the other, except that she may strike out an exception that's now a sign of the couplet, and may add one for a new miss. She amends, retires and brings back sayings on the same terms as when a day is written.

If no day or saying had what your sign became, there's no news, and every saying keeps its tally, stays retired or not, and fits the same days.
- Only tested: how the line is read, which renames she refuses and which are merges, that a new name is one that no day or saying had, that the same saying leads a forecast, that a day or a rule has a sign just once, that an exception which clashes with its couplet does go, the order of a pair, the histories, the news, the lines of `signs`, and that a merge frees a place.

**Saving.** An answer is printed only after a save has succeeded.
- Only tested: that what's saved is the changed book, that it reads back the same, and that it survives a kill, a power cut and two sessions at once.
- Checked at run time: that a book's file has the right form. Its sayings and names are then taken on trust, so the proofs don't cover one that was edited by hand.

The orchard's weather is only tested too. For what she prints, src/audit.tests spends two years in each of three orchards, and checks each day's verses, tallies, news and forecast against a diary of its own. test/taught.py recounts the sayings of five years with 50 taught signs, before and after merging some.
