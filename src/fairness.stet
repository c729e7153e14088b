// What may become of the sayings when the diary changes. These are the terms of the claims in
// almanac.stet and judging.stet, and none of this runs. `earlier` is the diary before a line, and
// `diary` after it.
//
// Each saying goes through the same steps. Its exceptions are weighed, which leaves the `kept`
// rule. Then it may be amended, and lastly it may be retired or brought back.
import time { Date }
import ./diary { Diary }
import ./lore { Renaming }
import ./revision { Revision, adding_raises_no_doubt, doubted_of, only_adds }
import ./rule { Rule }
import ./saying { Saying, follows_last, has_recovered, was_retired_by_mistake, weighed }
import ./search { deserves_retiring, has_amendment, is_amendment, is_good_enough, jumps_queue }

// What's left of a rule when each exception that has lost grounds has been weighed again.
spec fn kept_after_write(rule: Rule, earlier: Diary, diary: Diary) -> Rule {
  opaque
  weighed(rule, rule.exceptions.size, doubted_of(rule, earlier, diary), diary)
}

// What's left of a renamed rule when the exceptions that clash with its couplet have been weighed,
// and then, if its hits or misses have changed, all the rest.
spec fn kept_after_rename(renaming: Renaming, rule: Rule, earlier: Diary, diary: Diary) -> Rule {
  opaque
  renamed = rule.renamed(renaming)
  left = weighed(renamed, renamed.exceptions.size, rule.clashes_after(renaming), diary)
  is_changed = any eve: Date { left.verdict(diary, eve) != rule.verdict(earlier, eve) }
  if is_changed { weighed(left, left.exceptions.size, left.exceptions, diary) } else { left }
}

pub spec fn kept_after(revision: Revision, rule: Rule, diary: Diary) -> Rule {
  match revision {
    :written(writing) => kept_after_write(rule, writing.earlier, diary)
    :renamed(renaming, earlier) => kept_after_rename(renaming, rule, earlier, diary)
  }
}

spec fn is_new_miss(before: Rule, kept: Rule, eve: Date, earlier: Diary, diary: Diary) -> Bool {
  kept.verdict(diary, eve) == :miss and before.verdict(earlier, eve) != :miss
}

// A rule is what she kept of it, or else that's amended for a new miss.
pub spec fn is_kept_or_amended(
  before: Rule,
  kept: Rule,
  after: Rule,
  earlier: Diary,
  diary: Diary,
) -> Bool {
  after == kept or any eve: Date {
    is_new_miss(before, kept, eve, earlier, diary) and is_amendment(kept, after, diary, eve)
  }
}

spec fn can_be_amended(before: Rule, kept: Rule, earlier: Diary, diary: Diary) -> Bool {
  any eve: Date {
    is_new_miss(before, kept, eve, earlier, diary) and has_amendment(kept, diary, eve)
  }
}

// Whether `day` is the last whose weather tested a rule, as it was `before` or as it is `after`.
spec fn is_last_test(day: Date?, before: Rule, after: Rule, earlier: Diary, diary: Diary) -> Bool {
  opaque
  any eve: Date {
    eve.plus_days(1) == day
      and (before.verdict(earlier, eve) != :neither or after.verdict(diary, eve) != :neither)
      and every later: Date {
        later <= eve
          or (before.verdict(earlier, later) == :neither
            and after.verdict(diary, later) == :neither)
      }
  }
}

// A saying stands, is retired or comes back as its record says.
pub spec fn is_judged_on_record(
  before: Saying,
  kept: Rule,
  after: Saying,
  earlier: Diary,
  diary: Diary,
) -> Bool {
  opaque
  has_changed = any eve: Date {
    kept.verdict(diary, eve) != before.rule.verdict(earlier, eve)
  }

  // However she judges a saying, she never leaves it both standing and failing.
  if has_changed and not after.is_retired and deserves_retiring(after.rule, diary) { return false }

  // She neither defends nor retires a saying that she could have amended.
  if not before.is_retired and can_be_amended(before.rule, kept, earlier, diary) {
    return after.rule != kept and not after.is_retired
  }

  is_cleared = has_changed and was_retired_by_mistake(kept, before.judged_up_to(), diary)
  match (before.is_retired, after.is_retired) {
    (false, true) => has_changed
      and deserves_retiring(after.rule, diary)
      and is_last_test(after.judged_up_to(), before.rule, after.rule, earlier, diary)
    (true, false) =>
      not deserves_retiring(after.rule, diary) and (is_cleared or has_recovered(after.rule, diary))
    (true, true) =>
      after.rule == kept and not is_cleared and after.judged_up_to() == before.judged_up_to()
    (false, false) => true
  }
}

// All that's asked of a saying that was there before the line, whichever kind of line it was.
pub spec fn is_reconsidered(
  before: Saying,
  kept: Rule,
  after: Saying,
  earlier: Diary,
  diary: Diary,
) -> Bool {
  is_kept_or_amended(before.rule, kept, after.rule, earlier, diary)
    and is_judged_on_record(before, kept, after, earlier, diary)
}

// All that's asked of a saying that has just been made.
pub spec fn is_worthy_newcomer(saying: Saying, others: [Saying], diary: Diary) -> Bool {
  saying.rule.exceptions.is_empty()
    and not saying.is_retired
    and is_good_enough(saying.rule, diary)
    and not deserves_retiring(saying.rule, diary)
    and every other in others {
      if other.is_retired { not jumps_queue(saying.rule, other.rule, diary) }
    }
}

// Writing a day removes no saying. Each old one is reconsidered, and any new one earns its place.
pub spec fn follow_write(before: [Saying], after: [Saying], earlier: Diary, diary: Diary) -> Bool {
  before.size <= after.size and every position in 0..after.size {
    if position < before.size {
      kept = kept_after_write(before[position].rule, earlier, diary)
      is_reconsidered(before[position], kept, after[position], earlier, diary)
    } else {
      is_worthy_newcomer(after[position], after, diary)
    }
  }
}

// A rename removes no saying and makes none. Each is reconsidered, as after a correction.
pub spec fn follow_rename(
  before: [Saying],
  after: [Saying],
  renaming: Renaming,
  earlier: Diary,
  diary: Diary,
) -> Bool {
  before.size == after.size and every position in 0..after.size {
    kept = kept_after_rename(renaming, before[position].rule, earlier, diary)
    is_reconsidered(before[position], kept, after[position], earlier, diary)
  }
}

// A worthy newcomer can join the sayings that she has `judged`.
pub proof fn newcomer_may_join(
  before: [Saying],
  judged: [Saying],
  after: [Saying],
  earlier: Diary,
  diary: Diary,
) {
  require follow_write(before, judged, earlier, diary), after.size == judged.size + 1
  require every position, saying in judged { after[position] == saying }
  require is_worthy_newcomer(after[judged.size], judged, diary)
  claim follow_write(before, after, earlier, diary)
}

// New days, and additions to old ones, never cost a saying an exception.
pub proof fn only_corrections_strike(before: Rule, after: Rule, earlier: Diary, diary: Diary) {
  require only_adds(earlier, diary)
  require is_kept_or_amended(
    before,
    kept_after_write(before, earlier, diary),
    after,
    earlier,
    diary,
  )
  claim every exception in before.exceptions { after.exceptions.has(exception) }

  adding_raises_no_doubt(before, earlier, diary)
}

// A day that was tried only before the line is one of the `changed_eves`, so the earlier diary
// needn't be kept.
pub proof fn covers_both_sides(
  day: Date?,
  before: Rule,
  after: Rule,
  earlier: Diary,
  diary: Diary,
  changed_eves: [Date],
) {
  require every eve: Date {
    changed_eves.has(eve) == (after.verdict(diary, eve) != before.verdict(earlier, eve))
  }

  claim if follows_last(day, after, diary, changed_eves) {
    is_last_test(day, before, after, earlier, diary)
  }
}
