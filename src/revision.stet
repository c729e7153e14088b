// What one line has changed in the diary, and so for each rule and its exceptions.
import time { Date }
import ./diary { Diary, is_renamed }
import ./lore { Omen, Renaming, Sign }
import ./rule { Rule, is_excused }

pub type Revision = written(Writing) | renamed(Renaming, earlier: Diary)

// One day's new entry. It has the days whose forecasts may turn out differently, and an excerpt of
// the `earlier` diary that covers them. Copying it all would slow every line.
pub data Writing { eves: List<Date>, excerpt: Diary, earlier: ProofOnly<Diary> }

pub spec fn Revision.earlier(self) -> Diary {
  match self {
    :written(writing) => writing.earlier
    :renamed(_, earlier) => earlier
  }
}

pub spec fn Revision.leads_to(self, diary: Diary) -> Bool {
  match self {
    :written(writing) => writing.leads_to(diary)
    :renamed(renaming, earlier) =>
      is_renamed(earlier, diary, renaming) and diary.entries.keys() == earlier.entries.keys()
  }
}

// The days whose verdicts have changed, for a saying whose rule was `before` and is now `kept`.
pub fn Revision.changed_eves(self, before: Rule, kept: Rule, diary: Diary) -> List<Date> {
  proved require @leads_to(diary)
  claim every eve: Date {
    result.has(eve) == (kept.verdict(diary, eve) != before.verdict(@earlier(), eve))
  }

  claim result.is_empty()
    == every eve: Date { kept.verdict(diary, eve) == before.verdict(@earlier(), eve) }

  match self {
    :written(writing) => writing.changed_eves(before, kept, diary)
    :renamed(_, earlier) => diary.entries.keys()
      .filter(eve => kept.verdict(diary, eve) != before.verdict(earlier, eve))
      .sorted()
  }
}

spec fn agree_on(eve: Date, one: Diary, other: Diary) -> Bool {
  one.page(eve).signs == other.page(eve).signs
    and one.weather_after(eve) == other.weather_after(eve)
}

proof fn judged_alike(rule: Rule, eve: Date, one: Diary, other: Diary) {
  require agree_on(eve, one, other)
  claim rule.verdict(one, eve) == rule.verdict(other, eve)
  claim every exception: Omen {
    is_excused(rule, exception, one, eve) == is_excused(rule, exception, other, eve)
  }
}

// Where the code looks for what the earlier diary said of `eve`.
spec fn Writing.source(self, eve: Date, diary: Diary) -> Diary {
  if @eves.has(eve) { @excerpt } else { diary }
}

pub spec fn Writing.leads_to(self, diary: Diary) -> Bool {
  every eve: Date { agree_on(eve, @source(eve, diary), @earlier) }
}

// Whether `exception` no longer excuses some day that it did.
spec fn has_lost_grounds(rule: Rule, exception: Omen, earlier: Diary, diary: Diary) -> Bool {
  any eve: Date {
    is_excused(rule, exception, earlier, eve) and not is_excused(rule, exception, diary, eve)
  }
}

pub spec fn doubted_of(rule: Rule, earlier: Diary, diary: Diary) -> [Omen] {
  rule.exceptions.filter(exception => has_lost_grounds(rule, exception, earlier, diary))
}

// Whether all that was written in the `earlier` diary still is.
pub spec fn only_adds(earlier: Diary, diary: Diary) -> Bool {
  every date: Date {
    (every sign in earlier.page(date).signs { diary.page(date).signs.has(sign) })
      and (earlier.page(date).weather is none
        or diary.page(date).weather == earlier.page(date).weather)
  }
}

proof fn adding_keeps_excuse(rule: Rule, exception: Omen, earlier: Diary, diary: Diary, eve: Date) {
  require only_adds(earlier, diary), is_excused(rule, exception, earlier, eve)
  claim is_excused(rule, exception, diary, eve)
}

pub proof fn adding_raises_no_doubt(rule: Rule, earlier: Diary, diary: Diary) {
  require only_adds(earlier, diary)
  claim doubted_of(rule, earlier, diary).is_empty()

  prove every exception: Omen {
    every eve: Date {
      if is_excused(rule, exception, earlier, eve) { is_excused(rule, exception, diary, eve) }
    }
  } by {
    adding_keeps_excuse(rule, exception, earlier, diary, eve)
  }
}

fn Writing.takes_grounds(self, rule: Rule, exception: Omen, diary: Diary) -> Bool {
  proved require @leads_to(diary)
  claim result == has_lost_grounds(rule, exception, @earlier, diary)

  prove every eve: Date {
    is_excused(rule, exception, @earlier, eve)
      == is_excused(rule, exception, @source(eve, diary), eve)
  } by {
    judged_alike(rule, eve, @source(eve, diary), @earlier)
  }

  @eves.any(
    eve => rule.excuses(exception, @excerpt, eve) and not rule.excuses(exception, diary, eve)
  )
}

// The exceptions that she has to weigh again.
pub fn Writing.doubted(self, rule: Rule, diary: Diary) -> List<Omen> {
  proved require @leads_to(diary)
  claim result == doubted_of(rule, @earlier, diary)

  rule.exceptions.filter(exception => @takes_grounds(rule, exception, diary))
}

// Unless the rule has changed, this looks only at the days at hand.
fn Writing.changed_eves(self, before: Rule, kept: Rule, diary: Diary) -> List<Date> {
  proved require @leads_to(diary)
  claim every eve: Date {
    result.has(eve) == (kept.verdict(diary, eve) != before.verdict(@earlier, eve))
  }

  prove every eve: Date {
    before.verdict(@earlier, eve) == before.verdict(@source(eve, diary), eve)
  }

  at_hand = @eves.filter(eve => kept.verdict(diary, eve) != before.verdict(@excerpt, eve))
  if kept == before { return at_hand }

  // A struck exception lets the rule speak on other days too.
  others = diary.entries.filter_map((eve, _) => {
    has_changed = kept.verdict(diary, eve) != before.verdict(diary, eve)
    if has_changed and not @eves.has(eve) { eve } else { none }
  })

  at_hand + others.sorted()
}
