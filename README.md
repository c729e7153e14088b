# The Orchard Almanac

An old peach grower turns your daily observations into rhymed weather sayings. She quotes them to forecast tomorrow, and defends, amends or retires them as the seasons test them.

    Take an old woman's word: when the sunset is red,
    You'll have fair skies tomorrow, with nothing to dread.
    If the moon wears a ring, though, forget what I said.

It's a terminal program for people who like country lore. You can bring notes of your own, or spend your mornings in a simulated orchard. Either way, you type a line and she answers it.

## Keeping your own notes
Build the program, and start it with `--notes`. Each line gives a day's weather, which is frost, rain or fair, and any signs that you saw. A line is for today unless it begins with its day. This example writes up eleven days of April, and then today:

    stet build
    tmp/main --notes --book tmp/april.json <<END
    2026-04-01 fair, ringed moon
    2026-04-02 rain
    2026-04-03 fair
    2026-04-04 fair, ringed moon
    2026-04-05 rain
    2026-04-06 fair
    2026-04-07 fair, ringed moon
    2026-04-08 rain
    2026-04-09 fair
    2026-04-10 fair, ringed moon
    2026-04-11 rain
    fair, a ring round the moon
    END

When rain has followed a ringed moon four times, she makes a saying, and she then forecasts by it. Her answers end like this, but with your own date for today:

    Diary, 2026-04-11: rain.
    She runs a thumb down the diary, and starts to hum. "A new saying! No. 1: 4
    hits, 0 misses."

        Take an old woman's word: when the moon wears a ring,
        There'll be rain by tomorrow, and stockings to wring.

    Diary, 2027-01-08: fair, ringed moon.
    "Look for rain tomorrow. No. 1 says so, and it has 4 hits, 0 misses."

        Take an old woman's word: when the moon wears a ring,
        There'll be rain by tomorrow, and stockings to wring.

To type your notes day by day, just run `tmp/main --notes`. She keeps them in notes.json, unless `--book` names another file.

## Visiting the orchard
Without `--notes`, you're in the orchard, and the book is orchard.json. Each orchard has hidden laws of its own, and a few that last only a year. `--seed N` chooses the orchard for a new book. This stay makes the saying at the top of the page:

    echo 'stay 50' | tmp/main --seed 3 --book tmp/demo.json

## What you can type
| Type | To |
|-|-|
| `rain, low swallows, ringed moon` | note today's weather and signs, and hear her forecast |
| `2026-04-30 frost, still air` or `yesterday frost` | write up an earlier day. A file of such lines can be piped in, and each line of it needs its own date |
| `2026-04-30` or `yesterday` | see that day's entry |
| `no low swallows`, `forget 2026-04-30` | strike out a mistake, or a whole day |
| `sayings`, `why 1` | read the almanac, or one saying's rule, history, hits and misses |
| `forecast`, `diary`, `diary 30`, `signs`, `help`, `quit` | do as they say |
| `learn a rainbow`, `learn cloudy means fair` | in your own notes: teach her a sign of your own, or another name for a weather or a sign |
| `unlearn rainbow` | take back another name, or a sign that no day or saying has |
| `rename rainbw to a rainbow`, `rename burr to ringed moon` | give a sign of yours a new name, or merge it into a sign that she knows |
| `all`, `look`, `next` | in the orchard: note every sign, look again, or come back tomorrow |
| `stay 60`, `away 5` | in the orchard: let days pass with everything noted, or with no entries |

When you correct a slip, she strikes out an exception that no longer helps, and lifts a retirement that has lost its grounds.

A sign that you teach her is like any of hers, and she finds the rhyme for it:

    When you've noted rooks and you have busy ants to show,
    There'll be rain by tomorrow, so hang up your hoe.

After `rename`, the sign's old names still work. A new name changes only the wording. A merge is a correction, so if it changes a saying's hits or misses, she weighs all its exceptions again and judges what's left. It can't be undone, since the diary no longer says which days had which sign.

`signs` ends with a `learn` line for each name. Type those into a new book, and then the diary's lines, to get the same diary.

## Limits
- The seasons are northern, in your own notes too: spring is March to May, summer June to August, autumn September to November, and winter the rest.
- A date on a line of its own isn't a heading. In your own notes, after an earlier day alone on a line, she refuses every note that doesn't begin with its day, as `today frost` does. That lasts until she accepts one that does, or the run ends. Commands work as usual.
- A date that she can't read, such as `1/4/2026` or `April 1`, is refused, and the notes under it go on today.
- In your own notes, she refuses any note with the word "last" in it, such as `red sky last night`, `red sky last evening` or even `the last stars are bright`. Leave the word out, and put an evening's signs under their own day, such as `yesterday`, and an overnight frost or rain under today. `red sky at night` is today's. In the orchard, last night's sunset is one of the morning's signs.
- She refuses a line in which "and", "&" or "+" leads from a "no" or "not" phrase to one without its own, such as `no dew and mist`. Write `no dew, mist`, `mist and no dew` or `no dew and no mist`.
- A book takes 50 signs of yours, and any number of other names. A name is one to four words of the letters a to z, and 30 characters at most. She says why if she refuses one, and NOTES.md lists the reasons.
- `no wind` notes still air and strikes out both winds. `still air` strikes out nothing.
- Piping in ten years of notes with many signs a day can take over a minute.

## What's proved, and what's only tested
The compiler proves these things for every diary, once she has read your line:
- **Tallies match the diary.** A saying's hits and misses are counted exactly, and a day with no entry is neither.
- **A verse follows its rule.** It has her phrases for the rule's conditions and weather, and a line for each exception.
- **Exceptions are earned.** She adds one only after a miss, and only if it raises the share of hits. She strikes one out only after a correction, and only if it no longer does.
- **Sayings stand on their records.** She retires one only if it's failing, as NOTES.md defines that. She never makes or brings back a failing one, or leaves one standing when its hits or misses have just changed.
- **A forecast draws on the right sayings,** which are those that fit the day and aren't retired.
- **Your own notes stay as you wrote them.** A note changes no day but its own, and the orchard's commands change none. A line that she can't follow changes nothing.
- **Teaching loses nothing.** Learning changes no day, no saying, and no phrase that she already understood. A rename reaches every day that had the sign, and changes no tally unless what the sign becomes was already in a day or a saying.
- **She answers a line only after a save has succeeded.**

The rest is only tested, and the proofs rely on some of it:
- Tests check how she reads a line: what its words mean, which day, sign or saying it's about, and whether she refuses it.
- They check that the phrases of her verse rhyme and mean what they should, and all else that she prints, such as tallies, news and dates.
- They check her choices: that she finds a new saying or brings one back for three hits when it's due, which exception is best, and which saying leads a forecast.
- They check that a book is saved whole and reads back the same, even after a kill, a power cut or two sessions at once.
- They check the orchard's weather, and the other details in NOTES.md.

When she opens a book, she checks only its form. So the proofs don't vouch for sayings or names that were edited by hand.

`stet prove` runs the proofs, and `stet test --scripts` runs the tests.
