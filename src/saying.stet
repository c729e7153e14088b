// The life of one saying: how she defends, amends, shortens and retires it.
import time { Date }
import ./diary { Diary }
import ./lore { Omen, Renaming, Sign }
import ./rule { Rule, Tally, ends_in_run }
import ./search {
  Grounds, deserves_retiring, grounds_to_retire, has_amendment, improves, is_amendment,
  is_good_enough,
}

pub type Change = made | amended(Omen) | retired | revived | rid_of(Omen)

// A retirement also has the last day whose weather had tested the saying, which may be long before
// its date. Those in older books don't.
pub data Milestone { date: Date, change: Change, last_tested: Date? = none }

pub data Saying { rule: Rule, is_retired: Bool = false, history: List<Milestone> = [] }

// What became of a saying when the diary changed.
pub type Outcome =
  | made
  | confirmed
  | defended
  | amended(before: Tally)
  | shortened(struck: List<Omen>, left: Rule)
  | retired(Grounds)
  | revived

pub spec fn has_recovered(rule: Rule, diary: Diary) -> Bool {
  opaque
  ends_in_run(rule, diary, :hit, 3) and is_good_enough(rule, diary)
}

// Whether there are no grounds to retire `rule`, and none in the weather up to `judged_up_to`.
pub spec fn was_retired_by_mistake(rule: Rule, judged_up_to: Date?, diary: Diary) -> Bool {
  judged_up_to is some(date)
    and not deserves_retiring(rule, diary.up_to(date))
    and not deserves_retiring(rule, diary)
}

// She never makes or brings back a saying that she would at once have to retire.
pub proof fn newcomer_is_worth_keeping(rule: Rule, diary: Diary) {
  require is_good_enough(rule, diary)
  claim not deserves_retiring(rule, diary)
}

// The last day whose weather counts towards its latest retirement.
pub fn Saying.judged_up_to(self) -> Date? {
  claim (result is none) == every milestone in @history { milestone.change is not :retired }
  claim if result is some(date) {
    any at, milestone in @history {
      milestone.change is :retired
        and date == (milestone.last_tested else milestone.date)
        and every later in @history[at + 1..] { later.change is not :retired }
    }
  }

  retirement = try @history.last_where(milestone => milestone.change is :retired)
  retirement.last_tested else retirement.date
}

// Whether `sign` is anywhere in its rule or its history.
pub fn Saying.has_sign(self, sign: Sign) -> Bool {
  omen = Omen.sign(sign)
  @rule.sign == sign
    or @rule.partner == omen
    or @rule.exceptions.has(omen)
    or @history.any(
      milestone => milestone.change is :amended(other) | :rid_of(other) and other == omen
    )
}

fn Change.renamed(self, renaming: Renaming) -> Change {
  match self {
    :amended(omen) => :amended(omen.renamed(renaming))
    :rid_of(omen) => :rid_of(omen.renamed(renaming))
    :made | :retired | :revived => self
  }
}

pub fn Saying.rename(edit self, renaming: Renaming) {
  claim @rule == (old @rule).renamed(renaming)
  claim @is_retired == old @is_retired and @judged_up_to() == (old self).judged_up_to()

  @rule = @rule.renamed(renaming)
  for edit milestone in @history { milestone.change = milestone.change.renamed(renaming) }
}

fn Saying.is_cleared(self, diary: Diary) -> Bool {
  claim result == was_retired_by_mistake(@rule, @judged_up_to(), diary)

  last = @judged_up_to() else return false
  if grounds_to_retire(@rule, @rule.tally(diary), diary) is not none { return false }

  until_then = diary.up_to(last)
  grounds_to_retire(@rule, @rule.tally(until_then), until_then) is none
}

// She thinks again of a retired saying if `eve` is a hit, or has changed its record.
pub fn Saying.is_recalled_by(self, diary: Diary, eve: Date, has_changed: Bool) -> Bool {
  @is_retired and (has_changed or @rule.verdict(diary, eve) is :hit)
}

// Whether `day` follows the last eve that `rule` is tried on, or that's one of `changed_eves`.
pub spec fn follows_last(day: Date?, rule: Rule, diary: Diary, changed_eves: [Date]) -> Bool {
  opaque
  any eve: Date {
    eve.plus_days(1) == day
      and (rule.verdict(diary, eve) != :neither or changed_eves.has(eve))
      and every other: Date {
        if rule.verdict(diary, other) != :neither or changed_eves.has(other) { other <= eve }
      }
  }
}

// The last day whose weather tested `rule`, just before or just after a line that changed its
// verdicts on `changed_eves`. A day that was tried only before is one of those.
fn last_test(rule: Rule, diary: Diary, changed_eves: [Date]) -> Date {
  claim follows_last(result, rule, diary, changed_eves)

  tried = rule.tried_on(diary) + changed_eves
  prove every other: Date {
    tried.has(other) == (rule.verdict(diary, other) != :neither or changed_eves.has(other))
  }

  eve = tried.max() else panic("the line changed some verdict")
  prove tried.has(eve)
  prove every other: Date {
    if tried.has(other) { other <= eve }
  }

  eve.plus_days(1) else panic("a day that was tried has a morrow")
}

fn Saying.retire(edit self, date: Date, last_tested: Date) {
  @is_retired = true
  @history.push(Milestone { date, change: :retired, last_tested })
}

pub fn Saying.revive(edit self, date: Date) {
  @is_retired = false
  @history.push(Milestone { date, change: :revived })
}

// What's left of `rule` when she has weighed those of its first `count` exceptions that are
// `doubted`, the newest first. Each stays only if the record is better with it than without it.
pub spec fn weighed(rule: Rule, count: Int, doubted: [Omen], diary: Diary) -> Rule {
  claim if doubted.is_empty() { result == rule }

  if count <= 0 or count > rule.exceptions.size { return rule }
  without = Rule { ..rule, exceptions: rule.exceptions[..count - 1] + rule.exceptions[count..] }
  stays = not doubted.has(rule.exceptions[count - 1]) or improves(without, rule, diary)
  weighed(if stays { rule } else { without }, count - 1, doubted, diary)
}

// Strikes out on `date` each of the `doubted` exceptions that no longer improves its record.
pub fn Saying.shorten(edit self, diary: Diary, date: Date, doubted: [Omen]) -> Outcome? {
  claim @rule == weighed(old @rule, (old @rule).exceptions.size, doubted, diary)
  claim if doubted.is_empty() { result is none }
  claim if result is some(outcome) {
    outcome is :shortened(_, left) and left == @rule
  } else {
    self == old self
  }

  claim @is_retired == old @is_retired and @judged_up_to() == (old self).judged_up_to()

  var struck = List<Omen>()
  for position in reverse 0..@rule.exceptions.size {
    if not doubted.has(@rule.exceptions[position]) { continue }

    var without = @rule
    exception = without.exceptions.remove(position)
    if @rule.tally(diary).is_better_than(without.tally(diary)) { continue }

    @rule = without
    @history.push(Milestone { date, change: :rid_of(exception) })
    struck.push(exception)
  }

  if struck.is_empty() { none } else { :shortened(struck, @rule) }
}

// Takes stock on `date`, after a line has changed this saying's verdicts on `changed_eves`.
pub fn Saying.review(edit self, diary: Diary, date: Date, changed_eves: [Date]) -> Outcome? {
  claim @rule == old @rule or any eve in changed_eves {
    (old @rule).verdict(diary, eve) == :miss and is_amendment(old @rule, @rule, diary, eve)
  }

  claim @rule == old @rule or not deserves_retiring(@rule, diary)

  // She never passes over an exception that would answer a miss.
  claim if not old @is_retired and @rule == old @rule {
    every eve in changed_eves {
      if @rule.verdict(diary, eve) == :miss { not has_amendment(@rule, diary, eve) }
    }
  }

  claim @is_retired
    == if old @is_retired {
      changed_eves.is_empty() or not was_retired_by_mistake(@rule, (old self).judged_up_to(), diary)
    } else {
      not changed_eves.is_empty() and @rule == old @rule and deserves_retiring(@rule, diary)
    }

  claim if not old @is_retired and @is_retired {
    follows_last(@judged_up_to(), @rule, diary, changed_eves)
  }

  claim if changed_eves.is_empty() { result is none }
  claim if old @is_retired { @rule == old @rule }
  claim if old @is_retired and @is_retired { self == old self }

  if changed_eves.is_empty() { return none }
  if @is_retired {
    if not @is_cleared(diary) { return none }
    @revive(date)
    return :revived
  }

  missed = changed_eves.filter(eve => @rule.verdict(diary, eve) is :miss)
  if search.amend_first(@rule, diary, missed) is some(amended) {
    exception = amended.exceptions.last() else panic("an amended rule has an exception")
    before = @rule.tally(diary)
    @history.push(Milestone { date, change: :amended(exception) })
    @rule = amended
    return :amended(before)
  }

  if grounds_to_retire(@rule, @rule.tally(diary), diary) is some(grounds) {
    @retire(date, last_test(@rule, diary, changed_eves))
    return :retired(grounds)
  }

  if not missed.is_empty() { return :defended }
  if changed_eves.any(eve => @rule.verdict(diary, eve) is :hit) { :confirmed } else { none }
}
