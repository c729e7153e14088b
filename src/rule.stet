// The rule behind a saying, and its record. No tally is ever stored: each is counted from the
// diary when it's wanted, so a correction can't leave one out of date.
import time { Date }
import ./diary { Diary, Entry }
import ./lore { Omen, Renaming, Sign, Weather, in_order, season_of }

// A day with `sign` and `partner`, and none of the `exceptions`, is followed by `weather`.
pub data Rule { sign: Sign, partner: Omen? = none, weather: Weather, exceptions: List<Omen> = [] }

pub type Verdict = hit | miss | neither
pub data Tally { hits: Size = 0, misses: Size = 0 }

spec fn is_so(omen: Omen, date: Date, entry: Entry) -> Bool {
  omen == :season(season_of(date)) or (omen is :sign(sign) and entry.signs.has(sign))
}

pub spec fn fits(rule: Rule, date: Date, entry: Entry) -> Bool {
  entry.signs.has(rule.sign)
    and (if rule.partner is some(partner) { is_so(partner, date, entry) } else { true })
    and every exception in rule.exceptions { not is_so(exception, date, entry) }
}

spec fn has_morrow(diary: Diary, eve: Date) -> Bool {
  eve.plus_days(1) is some(morrow) and diary.entries.has(morrow)
}

// The weather that followed `eve`, if the rule spoke that day and both days were written down.
spec fn tested_by(diary: Diary, rule: Rule, eve: Date) -> Weather? {
  entry = try diary.entries.get(eve)
  if fits(rule, eve, entry) { diary.weather_after(eve) } else { none }
}

spec fn is_hit(diary: Diary, rule: Rule, eve: Date) -> Bool {
  tested_by(diary, rule, eve) == rule.weather
}

spec fn is_miss(diary: Diary, rule: Rule, eve: Date) -> Bool {
  tested_by(diary, rule, eve) is some(came) and came != rule.weather
}

pub spec fn hits_in(diary: Diary, rule: Rule) -> Int {
  diary.entries.count(
    (eve, entry) => fits(rule, eve, entry) and diary.weather_after(eve) == rule.weather
  )
}

pub spec fn misses_in(diary: Diary, rule: Rule) -> Int {
  diary.entries.count((eve, entry) => {
    fits(rule, eve, entry) and diary.weather_after(eve) is some(came) and came != rule.weather
  })
}

// What a saying's first two lines say, without the exceptions.
pub fn Rule.couplet(self) -> Rule { Rule { ..self, exceptions: [] } }

pub fn Rule.applies(self, date: Date, entry: Entry) -> Bool {
  claim result == fits(self, date, entry)

  if not entry.signs.has(@sign) { return false }
  if @partner is some(partner) and not entry.shows(date, partner) { return false }
  not @exceptions.any(exception => entry.shows(date, exception))
}

// The result has no sign twice in its couplet, or twice among its exceptions. A pair is put in the
// order that the search gives it, or she could make the same saying again.
pub fn Rule.renamed(self, renaming: Renaming) -> Rule {
  claim result.weather == @weather
  claim every omen: Omen {
    result.needs(omen)
      == (omen == Omen.sign(@sign).renamed(renaming)
        or (@partner is some(other) and omen == other.renamed(renaming)))
  }

  claim every omen: Omen {
    result.exceptions.has(omen) == any other in @exceptions { omen == other.renamed(renaming) }
  }

  var sign = @sign.renamed(renaming), partner = @partner.map(omen => omen.renamed(renaming))
  if partner == :sign(sign) {
    partner = none
  } else if partner is some(:sign(other)) and in_order([other, sign])[0] == sign {
    (sign, partner) = (other, :sign(sign))
  }

  var exceptions = List<Omen>()
  for exception in @exceptions { exceptions.push_unique(exception.renamed(renaming)) }
  Rule { sign, partner, weather: @weather, exceptions }
}

fn Rule.needs(self, omen: Omen) -> Bool { omen == :sign(@sign) or @partner == omen }

// The exceptions, renamed, that `renaming` turns into signs of the couplet. No day could fit a rule
// that kept one.
pub fn Rule.clashes_after(self, renaming: Renaming) -> List<Omen> {
  claim every omen in result { @renamed(renaming).needs(omen) }

  renamed = @renamed(renaming)
  @exceptions
    .filter(omen => not @needs(omen))
    .map(omen => omen.renamed(renaming))
    .filter(omen => renamed.needs(omen))
}

fn Rule.judge(self, diary: Diary, eve: Date, entry: Entry) -> Verdict {
  if not @applies(eve, entry) { return :neither }
  came = diary.weather_after(eve) else return :neither
  if came == @weather { :hit } else { :miss }
}

// How the forecast that this rule makes on `eve` turned out.
pub fn Rule.verdict(self, diary: Diary, eve: Date) -> Verdict {
  claim (result == :hit) == is_hit(diary, self, eve)
  claim (result == :miss) == is_miss(diary, self, eve)

  // A day with no entry neither makes a forecast nor tests one.
  claim if not diary.entries.has(eve) { result == :neither }
  claim if not has_morrow(diary, eve) { result == :neither }

  entry = diary.entries.get(eve) else return :neither
  @judge(diary, eve, entry)
}

pub spec fn is_excused(rule: Rule, exception: Omen, diary: Diary, eve: Date) -> Bool {
  is_miss(diary, Rule { ..rule, exceptions: [] }, eve) and is_so(exception, eve, diary.page(eve))
}

// Whether the couplet alone misses on `eve`, and that day has the exception's sign or season.
pub fn Rule.excuses(self, exception: Omen, diary: Diary, eve: Date) -> Bool {
  claim result == is_excused(self, exception, diary, eve)

  @couplet().verdict(diary, eve) is :miss and diary.page(eve).shows(eve, exception)
}

pub fn Rule.tally(self, diary: Diary) -> Tally {
  claim result.hits == hits_in(diary, self)
  claim result.misses == misses_in(diary, self)

  // Nothing is counted twice, or across a gap in the diary.
  claim result.hits + result.misses <= diary.entries.count((eve, _) => has_morrow(diary, eve))

  var hits = 0, misses = 0
  for eve, entry in diary.entries {
    invariant hits + misses
      <= diary.entries.count((date, _) => not _rest.has(date) and has_morrow(diary, date))

    match @judge(diary, eve, entry) {
      :hit => hits += 1
      :miss => misses += 1
      :neither => {}
    }
  }

  Tally { hits, misses }
}

pub fn Tally.trials(self) -> Int { @hits + @misses }

// Whether it has a strictly higher share of hits. A tally with no trials has no share.
pub fn Tally.is_better_than(self, other: Tally) -> Bool {
  i128(@hits) * other.misses > i128(other.hits) * @misses
}

// The days whose forecasts were hits or misses, oldest first.
pub fn Rule.tried_on(self, diary: Diary) -> List<Date> {
  claim every eve: Date {
    result.has(eve) == (is_hit(diary, self, eve) or is_miss(diary, self, eve))
  }

  claim every position in 1..result.size { result[position - 1] < result[position] }

  diary.entries
    .filter_map((eve, entry) => if @judge(diary, eve, entry) is :neither { none } else { eve })
    .sorted()
}

pub spec fn ends_in_run(rule: Rule, diary: Diary, verdict: Verdict, length: Int) -> Bool {
  eves = rule.tried_on(diary)
  eves.size >= length and every position, eve in eves {
    if position >= eves.size - length { rule.verdict(diary, eve) == verdict }
  }
}

// Whether its latest `length` trials all had this verdict.
pub fn Rule.has_run_of(self, verdict: Verdict, length: Size, diary: Diary) -> Bool {
  claim result == ends_in_run(self, diary, verdict, length)

  eves = @tried_on(diary)
  eves.size >= length and eves.last_items(length).all(eve => @verdict(diary, eve) == verdict)
}
