# The Orchard Almanac

An old peach grower turns your daily observations into rhymed weather sayings. She quotes them to forecast tomorrow, and defends, amends or retires them as the seasons test them.

    Take an old woman's word: when the sunset is red,
    You'll have fair skies tomorrow, with nothing to dread.
    If the moon wears a ring, though, forget what I said.

## Running it

    stet build
    tmp/main            # mornings in a simulated orchard, kept in orchard.json
    tmp/main --notes    # your own notes, by the real calendar, kept in notes.json

`--book FILE` keeps the book elsewhere, and `--seed N` chooses the orchard for a new one. Each orchard has hidden laws of its own, and a few that last only a year. This makes the saying above:

    echo 'stay 50' | tmp/main --seed 3 --book tmp/demo.json

| Type | To |
|-|-|
| `rain, low swallows, ringed moon` | note today's weather and signs, and hear her forecast |
| `2026-04-30 frost, still air` or `yesterday frost` | write up an earlier day. A file of such lines can be piped in |
| `no low swallows`, `forget 2026-04-30` | strike out a mistake, or a whole day |
| `sayings`, `why 1` | read the almanac, or one saying's rule, history, hits and misses |
| `forecast`, `diary`, `diary 30`, `signs`, `help`, `quit` | do as they say |
| `all`, `look`, `next` | in the orchard: note every sign, look again, or come back tomorrow |
| `stay 60`, `away 5` | in the orchard: let days pass with everything noted, or with no entries |

## What's proved
- A tally's hits and misses are exactly the diary's days that fit the rule and were followed by its weather, or by other weather. A day with no entry counts as neither.
- Writing a day's entry changes no other day.
- A saying starts with no exceptions. Its rule changes only in its exceptions, and only to a higher share of hits in the diary as it then stands. When she reviews a saying, she amends it only if it has missed, and the exception that she finds excuses more misses than it gives up hits.
- A forecast draws on every saying that isn't retired and fits the day, and on no other.
- The orchard's commands change nothing in a book of your own notes, and neither kind of book opens as the other.
- An answer is printed only after the book has been saved.

## What's only tested
- That the verse states its rule's conditions and no others, and rhymes. The tests read back every possible couplet, and every exception with every ending.
- That the printed tallies are those that were counted. They're recounted from the printed diary.
- Which season a date is in, and how typed notes are understood.
- Which sayings she makes, trusts most, retires and brings back, and the orchard's weather.
- That a book reads back as it was saved, and survives a kill, a power cut and two sessions at once.
