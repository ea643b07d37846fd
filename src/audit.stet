// Compares a season's odds with the advertised table.
import ./advertised { Entry, Figure, Interval }
import ./fraction { Fraction }
import ./percent
import ./season { RewardOdds, Season }
import ./verdict { Verdict }

pub data Finding { verdict: Verdict, text: Text }

// A promise is never passed on a run of fewer than twice its draws, and one that's known to be
// broken is reported as wrong, however short the run is.
spec fn answers_promises(all: [Finding], found: Season, entries: [Entry]) -> Bool {
  every entry in entries {
    if entry.within is some(within)
        and found.rewards.first_where(of => of.reward == entry.reward) is some(of) {
      (2 * within <= found.draws or any finding in all { finding.verdict is not :agrees })
        and (of.luck.dry_spell_found < within
          or any finding in all { finding.verdict is :disagrees })
    }
  }
}

// Returns what doesn't agree. The season has to list each of the table's rewards.
pub fn findings(found: Season, entries: [Entry]) -> List<Finding> {
  claim answers_promises(result, found, entries)

  var all = List<Finding>()
  for at, entry in entries {
    invariant answers_promises(all, found, entries[..at])

    of = found.rewards.first_where(of => of.reward == entry.reward)
      else panic("the season lists it")
    name = entry.reward.label()
    if entry.first_draw is some(figure) {
      all.push(
        on_figure(
          "{name}: the first draw",
          figure,
          of.chances.first_draw,
          found.unexplored.first_draw,
        )
      )
    }

    if entry.average is some(figure) {
      all.push(
        on_figure("{name}: the average", figure, of.chances.average, found.unexplored.average)
      )
    }

    if entry.within is some(within) { all.push(on_promise(within, of, found.draws)) }
  }

  for of in found.rewards {
    invariant answers_promises(all, found, entries)

    if of.reward is :named(name) and not entries.any(entry => entry.reward == of.reward) {
      all.push(Finding { verdict: :disagrees, text: "{name}: it can drop, but isn't in the table" })
    }
  }

  if not found.unexplored.average.is_zero() {
    all.push(Finding {
      verdict: :undecided,
      text: "an unexplored path could give a reward that isn't in the table",
    })
  }

  all.filter(finding => finding.verdict is not :agrees)
}

pub fn overall(all: [Finding]) -> Verdict {
  claim (result is :agrees) == every finding in all { finding.verdict is :agrees }
  claim (result is :disagrees) == any finding in all { finding.verdict is :disagrees }

  all.max_by(finding => Int(finding.verdict))?.verdict else :agrees
}

fn on_figure(subject: Str, figure: Figure, explored: Fraction, unexplored: Fraction) -> Finding {
  possible = Interval { low: explored, high: explored.add(unexplored) }
  low = percent.format(possible.low, apart_from: figure.chance)
  high = percent.format(possible.high, apart_from: figure.chance)
  actual = if low == high { low } else { "between {low} and {high}" }
  Finding {
    verdict: verdict.on_chance(figure.accepts, possible),
    text: "{subject} is advertised as {figure.text}, and is {actual}",
  }
}

fn on_promise(within: Int, of: RewardOdds, draws: Int) -> Finding {
  judged = verdict.on_dry_spell(within, of.luck, draws)
  needed = verdict.draws_to_confirm(within)
  reason = if judged is :disagrees {
    "and a player can go {of.luck.dry_spell_found} without it"
  } else if draws < needed {
    "which needs --draws {needed} or more to confirm"
  } else {
    "and the longest dry spell may be {of.luck.dry_spell_limit}"
  }

  Finding {
    verdict: judged,
    text: "{of.reward.label()}: it's advertised within {within.with_noun("draw", "draws")}, {reason}",
  }
}
