import ./helpers { amended_almanac, crowded_almanac }

test "each saying has its own tally and verse, and the retired ones come last" {
  var reply = Reply {}
  all_sayings(edit reply, crowded_almanac())
  expect reply.text.trim_end() == """
    No. 2: 4 hits, 0 misses

        As I live and grow fruit: when the moon wears a ring,
        There'll be rain by tomorrow, and stockings to wring.

    No. 3: 5 hits, 0 misses

        Now remember this well: when the stars glitter bright,
        There'll be frost by tomorrow, and all the boughs white.

    No. 4: 12 hits, 1 miss

        By the stone in the peach: when the swallows fly low,
        There'll be rain by tomorrow, so hang up your hoe.

    No. 5: 4 hits, 0 misses

        Take an old woman's word: when the geese are in flight,
        Then tomorrow brings frost, with a terrible bite.

    No. 1 (retired): 4 hits, 3 misses

        Take an old woman's word: when the dawn rises red,
        There'll be rain by tomorrow, so keep to the shed.
    """
}

test "the evidence lists each day behind a tally" {
  var reply = Reply {}
  evidence(edit reply, amended_almanac(), 0)
  expect reply.text.trim_end() == """
    No. 1: 4 hits, 1 miss

        Take an old woman's word: when the moon wears a ring,
        There'll be rain by tomorrow, and stockings to wring.
        If the north wind does blow, though, it won't mean a thing.

    The rule: rain the day after ringed moon, except with north wind.
    The couplet alone would have 4 hits, 3 misses.
    On 2026-03-28 it was made.
    On 2026-04-01 it was amended for north wind.

    Hits, by the day of the signs: 2026-03-21 2026-03-23 2026-03-25 2026-03-27

    Misses, by the day of the signs: 2026-04-02
    """
}

test "a rule in prose needs both its omens, and any one exception lifts it" {
  rule = Rule {
    sign: :red_sunset,
    partner: :season(:summer),
    weather: :fair,
    exceptions: [:sign(:hill_mist), :sign(:south_wind)],
  }

  expect rule_text(rule)
    == "fair weather the day after summer and red sunset, except with hill mist or south wind"
}

test change_text {
  :retired => "retired"
  :revived => "brought back"
}

test "the diary shows its latest entries" {
  var reply = Reply {}
  latest_entries(edit reply, amended_almanac().diary, 2)
  expect reply.text == "2026-04-02: ringed moon\n2026-04-03: frost\n"
}
