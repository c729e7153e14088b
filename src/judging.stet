// How she goes through her sayings when the diary has changed. Whatever she does is dated `now`.
import time { Date }
import ./diary { Diary }
import ./fairness {
  covers_both_sides, is_judged_on_record, is_kept_or_amended, is_reconsidered, is_worthy_newcomer,
  kept_after,
}
import ./new_name_proof { is_only_wording, new_name_is_only_wording, speak_alike }
import ./revision { Revision }
import ./rule { Rule }
import ./saying { Milestone, Outcome, Saying, has_recovered, newcomer_is_worth_keeping }
import ./search { deserves_retiring, revival_run }

pub data Event { position: Size, outcome: Outcome }

// Brings a saying's rule up to date with the diary, and strikes out the exceptions that have to go.
fn weigh_exceptions(
  edit saying: Saying,
  revision: Revision,
  diary: Diary,
  now: Date,
) -> List<Outcome> {
  proved require revision.leads_to(diary)
  claim saying.rule == kept_after(revision, (old saying).rule, diary)
  claim saying.is_retired == (old saying).is_retired
  claim saying.judged_up_to() == (old saying).judged_up_to()
  claim if is_only_wording(revision, (old saying).rule) {
    result.is_empty()
      and speak_alike((old saying).rule, saying.rule, revision.earlier(), diary)
      and every eve: Date {
        saying.rule.verdict(diary, eve) == (old saying).rule.verdict(revision.earlier(), eve)
      }
  }

  before = saying.rule
  var outcomes = List<Outcome>()
  match revision {
    :written(writing) => {
      doubted = writing.doubted(before, diary)
      if saying.shorten(diary, now, doubted) is some(outcome) { outcomes.push(outcome) }
    }
    :renamed(renaming, earlier) => {
      proof new_name_is_only_wording(before, renaming, earlier, diary)
      saying.rename(renaming)

      // These go first. While one is there no day fits, so even a good exception would seem
      // useless.
      clashes = before.clashes_after(renaming)
      if saying.shorten(diary, now, clashes) is some(outcome) { outcomes.push(outcome) }

      left = saying.rule
      if not revision.changed_eves(before, left, diary).is_empty()
          and saying.shorten(diary, now, left.exceptions) is some(outcome) {
        outcomes.push(outcome)
      }
    }
  }

  outcomes
}

// Weighs a saying's exceptions and then judges it. Returns what became of it, and the days whose
// verdicts have changed.
fn reconsider(
  edit saying: Saying,
  revision: Revision,
  diary: Diary,
  now: Date,
) -> (List<Outcome>, List<Date>) {
  proved require revision.leads_to(diary)
  spec earlier = revision.earlier()
  spec was = old saying
  spec kept = kept_after(revision, was.rule, diary)
  claim is_reconsidered(was, kept, saying, earlier, diary)
  claim if is_only_wording(revision, was.rule) {
    result.0.is_empty()
      and result.1.is_empty()
      and saying.is_retired == was.is_retired
      and speak_alike(was.rule, saying.rule, earlier, diary)
  }

  before = saying.rule
  var outcomes = weigh_exceptions(edit saying, revision, diary, now)
  changed_eves = revision.changed_eves(before, saying.rule, diary)
  if saying.review(diary, now, changed_eves) is some(outcome) { outcomes.push(outcome) }

  proof covers_both_sides(saying.judged_up_to(), before, kept, earlier, diary, changed_eves)
  prove is_kept_or_amended(before, kept, saying.rule, earlier, diary)
  prove is_judged_on_record(was, kept, saying, earlier, diary)
  (outcomes, changed_eves)
}

// Reconsiders each saying. Returns her news, and for each saying the days whose verdicts have
// changed.
pub fn reconsider_all(
  edit sayings: List<Saying>,
  revision: Revision,
  diary: Diary,
  now: Date,
) -> (List<Event>, List<List<Date>>) {
  proved require revision.leads_to(diary)
  spec earlier = revision.earlier()
  claim sayings.size == (old sayings).size and result.1.size == sayings.size
  claim every at, was in old sayings {
    is_reconsidered(was, kept_after(revision, was.rule, diary), sayings[at], earlier, diary)
  }

  spec is_new_name = every was in old sayings { is_only_wording(revision, was.rule) }
  claim if is_new_name {
    result.0.is_empty() and every at, was in old sayings {
      result.1[at].is_empty()
        and sayings[at].is_retired == was.is_retired
        and speak_alike(was.rule, sayings[at].rule, earlier, diary)
    }
  }

  var events = List<Event>(), changed_eves = List<List<Date>>()
  for position, edit saying in sayings {
    invariant sayings.size == (old sayings).size and changed_eves.size == position
    invariant every at in position..sayings.size { sayings[at] == (old sayings)[at] }
    invariant every at in 0..position {
      was = (old sayings)[at]
      is_reconsidered(was, kept_after(revision, was.rule, diary), sayings[at], earlier, diary)
    }

    invariant if is_new_name {
      events.is_empty() and every at in 0..position {
        changed_eves[at].is_empty()
          and sayings[at].is_retired == (old sayings)[at].is_retired
          and speak_alike((old sayings)[at].rule, sayings[at].rule, earlier, diary)
      }
    }

    (outcomes, changed) = reconsider(edit saying, revision, diary, now)
    for outcome in outcomes { events.push(Event { position, outcome }) }
    changed_eves.push(changed)
  }

  (events, changed_eves)
}

fn standing_rules(sayings: [Saying]) -> List<Rule> {
  sayings.filter_map(saying => if saying.is_retired { none } else { saying.rule })
}

fn retired_rules(sayings: [Saying]) -> List<Rule> {
  claim every saying in sayings {
    if saying.is_retired { result.has(saying.rule) }
  }

  sayings.filter_map(saying => if saying.is_retired { saying.rule } else { none })
}

// Whether the saying at `position` is retired, has hit three times running, and is as good as a new
// one must be.
pub fn is_due_back(sayings: [Saying], position: Size, diary: Diary) -> Bool {
  claim if result {
    has_recovered(sayings[position].rule, diary)
      and not deserves_retiring(sayings[position].rule, diary)
  }

  rule = sayings[position].rule
  if not sayings[position].is_retired or not rule.has_run_of(:hit, revival_run, diary) {
    return false
  }

  if search.merit(rule, standing_rules(sayings), diary) is none { return false }

  // Coming back takes more than it does to be kept.
  proof newcomer_is_worth_keeping(rule, diary)
  true
}

// The position of the first retired saying that `eve` bears on, and that's due back.
pub fn first_due_back(
  sayings: [Saying],
  diary: Diary,
  eve: Date,
  changed_eves: [List<Date>],
) -> Size? {
  claim if result is some(position) {
    position < sayings.size
      and has_recovered(sayings[position].rule, diary)
      and not deserves_retiring(sayings[position].rule, diary)
  }

  for position, changed in changed_eves {
    if sayings[position].is_recalled_by(diary, eve, changed.has(eve))
        and is_due_back(sayings, position, diary) {
      return position
    }
  }

  none
}

// Makes the best new saying that came true on `eve`, if any is good enough.
pub fn coin(edit sayings: List<Saying>, diary: Diary, now: Date, eve: Date) -> Event? {
  claim if result is none {
    sayings == old sayings
  } else {
    sayings.size == (old sayings).size + 1
      and (every position, saying in old sayings { sayings[position] == saying })
      and is_worthy_newcomer(sayings[sayings.size - 1], old sayings, diary)
  }

  rule = try search.discover(diary, eve, standing_rules(sayings), retired_rules(sayings))

  // The search asks more of a new saying than it takes to keep one.
  proof newcomer_is_worth_keeping(rule, diary)
  sayings.push(Saying { rule, history: [Milestone { date: now, change: :made }] })
  Event { position: sayings.size - 1, outcome: :made }
}
