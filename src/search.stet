// How the grower searches her diary: for a new saying, and for an exception to one that has failed.
import time { Date }
import ./diary { Diary }
import ./lore { Omen, Sign, Weather, in_order, season_of }
import ./rule { Rule, Tally, ends_in_run, fits, hits_in, misses_in }

// What it takes to make a saying. The last is how far its hits have to be above those of a blind
// guess, in standard deviations.
const min_hits = 4
const min_percent = 72
const min_surprise = 2.3

// She retires a saying that's right less often than this.
const keep_percent = 60

// Whatever its record, a saying that has missed this many times running is neither made nor kept.
pub const fatal_run = 4

// A retired saying has to hit this many times running before she'll think of it again, and so does
// a near copy of it.
pub const revival_run = 3

// One miss that an omen would excuse may be chance.
const min_excused = 2

// The record that a new saying needs. Here and in the other claims, the figures are copied from
// NOTES.md, so that a slip in a constant can't change them too.
pub spec fn is_good_enough(rule: Rule, diary: Diary) -> Bool {
  hits = hits_in(diary, rule)
  hits >= 4
    and hits * 100 >= (hits + misses_in(diary, rule)) * 72
    and not ends_in_run(rule, diary, :miss, 4)
}

pub spec fn deserves_retiring(rule: Rule, diary: Diary) -> Bool {
  opaque
  hits = hits_in(diary, rule)
  hits == 0
    or hits * 100 < (hits + misses_in(diary, rule)) * 60
    or ends_in_run(rule, diary, :miss, 4)
}

// Whether `after` is right more of the time than `before`.
pub spec fn improves(before: Rule, after: Rule, diary: Diary) -> Bool {
  hits_in(diary, after) * misses_in(diary, before)
    > hits_in(diary, before) * misses_in(diary, after)
}

// Whether `after` is `before` with one more exception, which follows all those that it had.
spec fn adds_exception(before: Rule, after: Rule) -> Bool {
  after == Rule { ..before, exceptions: after.exceptions }
    and after.exceptions.size == before.exceptions.size + 1
    and every position, exception in before.exceptions { after.exceptions[position] == exception }
}

// She can't flatter a saying by throwing away most of its trials.
spec fn excuses_enough(before: Rule, after: Rule, diary: Diary) -> Bool {
  excused = misses_in(diary, before) - misses_in(diary, after)
  given_up = hits_in(diary, before) - hits_in(diary, after)
  excused >= 2 and excused > 2 * given_up and hits_in(diary, after) >= 4
}

// Whether `after` is a fair answer to a miss on `eve`.
pub spec fn is_amendment(before: Rule, after: Rule, diary: Diary, eve: Date) -> Bool {
  opaque
  adds_exception(before, after)
    and not fits(after, eve, diary.page(eve))
    and improves(before, after, diary)
    and excuses_enough(before, after, diary)
    and not deserves_retiring(after, diary)
}

pub spec fn has_amendment(rule: Rule, diary: Diary, eve: Date) -> Bool {
  opaque
  any amended: Rule { is_amendment(rule, amended, diary, eve) }
}

// The day's season, and then its signs in order.
fn omens_on(diary: Diary, date: Date) -> List<Omen> {
  claim every omen: Omen {
    result.has(omen) == (diary.entries.get(date) is some(entry) and entry.shows(date, omen))
  }

  entry = diary.entries.get(date) else return []
  [Omen.season(season_of(date))] + in_order(entry.signs).map(sign => Omen.sign(sign))
}

// Each sign alone, and with each omen that's listed before it, so that a pair has only one rule.
fn combinations(omens: [Omen], weather: Weather) -> List<Rule> {
  claim every rule in result { rule.exceptions.is_empty() }

  var rules = List<Rule>()
  for position, omen in omens {
    :sign(sign) = omen else continue
    rules.push(Rule { sign, weather })
    for partner in omens[..position] { rules.push(Rule { sign, partner, weather }) }
  }

  rules
}

fn share_of_days(diary: Diary, weather: Weather) -> F64 {
  F64(diary.entries.count((_, entry) => entry.weather == weather))
    / F64(diary.entries.count((_, entry) => entry.weather is not none))
}

fn is_too_poor(tally: Tally) -> Bool {
  tally.hits < min_hits or tally.hits * 100 < tally.trials() * min_percent
}

pub type Grounds = poor_record | run_of_misses

// Why `rule` is failing, if it is. Its `tally` is passed in, since `amend` has already counted it.
pub fn grounds_to_retire(rule: Rule, tally: Tally, diary: Diary) -> Grounds? {
  proved require tally.hits == hits_in(diary, rule) and tally.misses == misses_in(diary, rule)
  claim (result is not none) == deserves_retiring(rule, diary)

  if tally.hits == 0 or tally.hits * 100 < tally.trials() * keep_percent { return :poor_record }
  if rule.has_run_of(:miss, fatal_run, diary) { :run_of_misses } else { none }
}

// Leaves out the rules that are too poor for a saying, as most are. It goes through the diary once
// for each run of rules with the same sign, and not once for each rule.
fn shortlist(rules: [Rule], diary: Diary) -> List<Rule> {
  claim every rule in result { rules.has(rule) }

  var kept = List<Rule>()
  for run in rules.chunks_by(rule => rule.sign) {
    var tallies = List.filled(run.size, Tally {})
    for eve, entry in diary.entries {
      if not entry.signs.has(run[0].sign) { continue }
      came = diary.weather_after(eve) else continue
      for at, rule in run {
        if not rule.applies(eve, entry) { continue }
        if came == rule.weather { tallies[at].hits += 1 } else { tallies[at].misses += 1 }
      }
    }

    for at, rule in run {
      if not is_too_poor(tallies[at]) { kept.push(rule) }
    }
  }

  kept
}

// How far a record is from a guess that's right by `chance`, or none if it's too poor for a saying.
fn surprise(tally: Tally, chance: F64) -> F64? {
  if is_too_poor(tally) { return none }
  if chance >= 1.0 { return none }

  expected = F64(tally.trials()) * chance
  deviations = (F64(tally.hits) - expected) / (expected * (1.0 - chance)).sqrt()
  if deviations >= min_surprise { deviations } else { none }
}

// A rule's record on the days when none of the `standing` rules foretold the same weather.
fn tally_alone(rule: Rule, standing: [Rule], diary: Diary) -> Tally {
  var tally = Tally {}
  for eve, entry in diary.entries {
    if not rule.applies(eve, entry) { continue }
    if standing.any(other => other.weather == rule.weather and other.applies(eve, entry)) {
      continue
    }

    match rule.verdict(diary, eve) {
      :hit => tally.hits += 1
      :miss => tally.misses += 1
      :neither => {}
    }
  }

  tally
}

// What a rule would add to the `standing` ones, or none if it doesn't earn a place. It needs a good
// record both overall and on the days that they don't cover.
pub fn merit(rule: Rule, standing: [Rule], diary: Diary) -> F64? {
  claim if result is not none { is_good_enough(rule, diary) }

  tally = rule.tally(diary)
  if is_too_poor(tally) { return none }  // The chance takes two more counts.
  if rule.has_run_of(:miss, fatal_run, diary) { return none }

  chance = share_of_days(diary, rule.weather)
  _ = try surprise(tally, chance)
  surprise(tally_alone(rule, standing, diary), chance)
}

spec fn couplet_has(rule: Rule, sign: Sign) -> Bool {
  rule.sign == sign or rule.partner == :sign(sign)
}

// Whether making `rule` would get round the three hits that `retired` needs to come back.
pub spec fn jumps_queue(rule: Rule, retired: Rule, diary: Diary) -> Bool {
  opaque
  rule.weather == retired.weather
    and (any sign: Sign { couplet_has(rule, sign) and couplet_has(retired, sign) })
    and not ends_in_run(rule, diary, :hit, 3)
}

fn is_near_copy(rule: Rule, other: Rule) -> Bool {
  shares_sign = rule.sign == other.sign
    or rule.partner == :sign(other.sign)
    or other.partner == :sign(rule.sign)
    or (rule.partner is some(:sign(_)) and rule.partner == other.partner)
  rule.weather == other.weather and shares_sign
}

// The best combination of the omens on `eve` that foretold the next day's weather, and that she has
// no saying for already.
pub fn discover(diary: Diary, eve: Date, standing: [Rule], retired: [Rule]) -> Rule? {
  claim if result is some(rule) { rule.exceptions.is_empty() and is_good_enough(rule, diary) }
  claim if result is some(rule) {
    every other in retired { not jumps_queue(rule, other, diary) }
  }

  weather = try diary.weather_after(eve)
  known = standing + retired
  var best: Rule? = none, best_merit = 0.0
  for rule in shortlist(combinations(omens_on(diary, eve), weather), diary) {
    if known.any(other => other.couplet() == rule) { continue }
    added = merit(rule, standing, diary) else continue
    if retired.any(other => is_near_copy(rule, other))
        and not rule.has_run_of(:hit, revival_run, diary) {
      continue
    }

    if added > best_merit { (best, best_merit) = (rule, added) }
  }

  best
}

fn is_worth_a_line(before: Tally, after: Tally) -> Bool {
  excused = before.misses - after.misses
  given_up = before.hits - after.hits
  excused >= min_excused
    and excused > 2 * given_up
    and after.hits >= min_hits
    and after.is_better_than(before)
}

// Adds the exception that best explains why `rule` failed on `eve`, if any improves its record
// and leaves no grounds to retire it.
pub fn amend(rule: Rule, diary: Diary, eve: Date) -> Rule? {
  claim if result is some(amended) { is_amendment(rule, amended, diary, eve) }
  claim if result is none and rule.verdict(diary, eve) == :miss {
    not has_amendment(rule, diary, eve)
  }

  before = rule.tally(diary)
  var best: Rule? = none, best_lead = before.hits - before.misses
  omens = omens_on(diary, eve)
  prove every other: Rule {
    if rule.verdict(diary, eve) == :miss and is_amendment(rule, other, diary, eve) {
      omens.has(other.exceptions[rule.exceptions.size])
    }
  } by {
    exception_was_seen(rule, other, diary, eve)
  }

  for position, omen in omens {
    invariant if best is none {
      best_lead == before.hits - before.misses and every other: Rule {
        if is_amendment(rule, other, diary, eve) {
          not omens[..position].has(other.exceptions[rule.exceptions.size])
        }
      }
    }

    amended = Rule { ..rule, exceptions: rule.exceptions + [omen] }
    after = amended.tally(diary)
    if is_worth_a_line(before, after)
        and after.hits - after.misses > best_lead
        and grounds_to_retire(amended, after, diary) is none {
      prove is_amendment(rule, amended, diary, eve)
      (best, best_lead) = (amended, after.hits - after.misses)
    }
  }

  best
}

// Amends `rule` for the first of the `missed` days that it can. An omen that won't do for one day
// won't for another, so of the thousands that a merge may bring, few have to be searched.
pub fn amend_first(rule: Rule, diary: Diary, missed: [Date]) -> Rule? {
  proved require every eve in missed { rule.verdict(diary, eve) == :miss }
  claim if result is some(amended) {
    any eve in missed { is_amendment(rule, amended, diary, eve) }
  } else {
    every eve in missed { not has_amendment(rule, diary, eve) }
  }

  var tried = List<Omen>()
  for position, eve in missed {
    invariant every omen in tried { is_no_answer(rule, omen, diary) }
    invariant every done in missed[..position] { not has_amendment(rule, diary, done) }

    omens = omens_on(diary, eve)
    proof turns_on_omens(rule, diary, eve)
    if omens.all(omen => tried.has(omen)) { continue }
    if amend(rule, diary, eve) is some(amended) { return amended }
    tried += omens
  }

  none
}

// Whether `omen` can't be the next exception of `rule`, whichever day was missed.
spec fn is_no_answer(rule: Rule, omen: Omen, diary: Diary) -> Bool {
  opaque
  every amended: Rule {
    every eve: Date {
      if is_amendment(rule, amended, diary, eve) { amended.exceptions.last() != omen }
    }
  }
}

proof fn turns_on_omens(rule: Rule, diary: Diary, eve: Date) {
  require rule.verdict(diary, eve) == :miss
  claim has_amendment(rule, diary, eve) == any omen: Omen {
    diary.page(eve).shows(eve, omen) and not is_no_answer(rule, omen, diary)
  }

  prove every amended: Rule {
    if is_amendment(rule, amended, diary, eve) {
      amended.exceptions.last() is some(omen)
        and diary.page(eve).shows(eve, omen)
        and not is_no_answer(rule, omen, diary)
    }
  } by {
    exception_was_seen(rule, amended, diary, eve)
  }
}

// Only an omen of the day that was missed can excuse it, so `amend` needn't try any others.
proof fn exception_was_seen(rule: Rule, amended: Rule, diary: Diary, eve: Date) {
  require rule.verdict(diary, eve) == :miss, is_amendment(rule, amended, diary, eve)
  claim amended.exceptions.size > rule.exceptions.size
  claim diary.entries.get(eve) is some(entry)
    and entry.shows(eve, amended.exceptions[rule.exceptions.size])
}
