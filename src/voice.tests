import ./helpers { amended_almanac, crowded_almanac, day }

fn forecast_on(number: Int) -> Text {
  var reply = Reply {}
  forecast(edit reply, amended_almanac(), day(number))
  reply.text.trim_end()
}

test "she forecasts by quoting a saying" {
  expect forecast_on(20) == """
    "Look for rain tomorrow. No. 1 says so, and it has 4 hits, 1 miss."

        Take an old woman's word: when the moon wears a ring,
        There'll be rain by tomorrow, and stockings to wring.
        If the north wind does blow, though, it won't mean a thing.
    """
}

test "each other saying that fits gives its own opinion and tally, and the older wins a tie" {
  var reply = Reply {}
  forecast(edit reply, crowded_almanac(), day(110))
  expect reply.text.trim_end() == """
    "Look for rain tomorrow. No. 4 says so, and it has 12 hits, 1 miss."

        By the stone in the peach: when the swallows fly low,
        There'll be rain by tomorrow, so hang up your hoe.

    No. 3 says frost, but she overrules it (5 hits, 0 misses).
    No. 2 agrees (4 hits, 0 misses).
    No. 5 says frost, but she overrules it (4 hits, 0 misses).
    """
}

test "an exception silences its saying" {
  expect forecast_on(28) == `"None of my sayings fits today, and I don't guess."`
}

test "she gives the record from before and after an amendment" {
  var reply = Reply {}
  event = Event { position: 0, outcome: :amended(Tally { hits: 4, misses: 3 }) }
  react(edit reply, amended_almanac(), event)
  expect reply.text.replace("\n", " ")
    .contains("had 4 hits, 3 misses. With one more line it has 4 hits, 1 miss.")
}

test "a day with no signs gets no forecast" {
  expect forecast_on(21) == `"With no signs down for today, I've nothing to go on."`
}
