// Compares a season's odds with the advertised table.
part proofs/audit

import ./advertised { Entry }
import ./allowances
import ./chain { Move }
import ./figures { Figure }
import ./fraction { Fraction, at_most, is_ratio, ratio_minus, sum_minus }
import ./groups { Groups }
import ./interval { Interval }
import ./percent
import ./reward { Reward }
import ./runs { avoids }
import ./season { PrizeOdds, Season, Span }
import ./truth { Share, Stakes }
import ./verdict { Verdict }

// Something that the table says, or leaves out.
pub type Subject =
  | figure(Span, Reward, share_of: Reward?)
  | within(Reward)
  | listing(Reward)  // that it's in the table, if it can drop
  | unexplored       // that no unexplored path gives something else

pub data Finding { subject: Subject, verdict: Verdict, detail: Text }

pub fn Finding.text(self) -> Text {
  match @subject {
    :figure(:first_draw, reward, _) => "{reward.label()}: the first draw {@detail}"
    :figure(:average, reward, _) => "{reward.label()}: the average {@detail}"
    :within(reward) | :listing(reward) => "{reward.label()}: {@detail}"
    :unexplored => @detail
  }
}

pub data Comparison { verdict: Verdict, findings: List<Finding> }

// The season has to list each of the table's rewards and groups.
pub fn compare(found: Season, entries: [Entry]) -> Comparison {
  proved require advertised.has_sound_shares(entries, found.membership)

  // A table agrees only if it's true, is wrong only if it's false, and is left open only if it has
  // to be.
  claim truth.bears_out(result.verdict, entries, found)

  all = findings(found, entries)
  judged = overall(all)

  // The verdict is that of the worst subject.
  prove (judged is not :agrees) == has_subject_at(:undecided, found, entries)
  prove (judged is :disagrees) == has_subject_at(:disagrees, found, entries)
  proof verdict_is_true(judged, found, entries)
  Comparison { verdict: judged, findings: all }
}

// A finding's verdict.
type Floor = Verdict where it is not :agrees

// Whether the subject deserves `floor`, or a worse verdict.
spec fn falls_to(floor: Floor, subject: Subject, found: Season, entries: [Entry]) -> Bool {
  if subject is :unexplored {
    return floor is :undecided and not found.unexplored.average.is_zero()
  }

  some_entry_falls_to(floor, subject, entries, found) or any of in found.rewards {
    subject == :listing(of.name) and is_unlisted(of, entries, found)
  }
}

spec fn some_entry_falls_to(
  floor: Floor,
  subject: Subject,
  entries: [Entry],
  found: Season,
) -> Bool {
  any entry in entries {
    found.odds_of(entry.reward) is some(of) and entry_falls_to(floor, subject, entry, of, found)
  }
}

spec fn is_unlisted(of: PrizeOdds, entries: [Entry], found: Season) -> Bool {
  of.name is not :nothing
    and not of.chances.average.is_zero()
    and every entry in entries { not found.membership.covers(entry.reward, of.name) }
}

spec fn entry_falls_to(
  floor: Floor,
  subject: Subject,
  entry: Entry,
  of: PrizeOdds,
  found: Season,
) -> Bool {
  match subject {
    :figure(span, reward, share_of) => reward == of.name
      and share_of == entry.share_of
      and entry.figure(span) is some(figure)
      and cell_falls_to(floor, figure, span, share_of, of, found)
    :within(reward) => reward == of.name
      and entry.within is some(within)
      and (of.luck.dry_spell_found >= within
        or (floor is :undecided
          and (of.luck.dry_spell_limit >= within or found.draws < 2 * within)))
    :listing(_) | :unexplored => false
  }
}

spec fn cell_falls_to(
  floor: Floor,
  figure: Figure,
  span: Span,
  share_of: Reward?,
  of: PrizeOdds,
  found: Season,
) -> Bool {
  name = share_of else return figure_falls_to(
    floor,
    figure,
    found.has_floats,
    of.chances.over(span),
    found.unexplored.over(span),
  )
  found.odds_of(name) is some(group)
    and share_falls_to(
      floor,
      figure,
      found.has_floats,
      truth.stakes(of.prize, group.prize, span, found),
    )
}

// The true chance is from `explored` to `explored + unexplored`.
spec fn figure_falls_to(
  floor: Floor,
  figure: Figure,
  has_floats: Bool,
  explored: Fraction,
  unexplored: Fraction,
) -> Bool {
  range_falls_to(
    floor,
    figure,
    has_floats,
    truth.as_share(explored),
    sum_as_share(explored, unexplored),
  )
}

spec fn sum_as_share(a: Fraction, b: Fraction) -> Share {
  whole = a.denominator.value() * b.denominator.value()
  own = a.numerator.value() * b.denominator.value() + b.numerator.value() * a.denominator.value()
  Share { own, group: whole, whole }
}

// The true share is from `own` to `own + unexplored`, out of `group + unexplored`.
spec fn share_falls_to(floor: Floor, figure: Figure, has_floats: Bool, stakes: Stakes) -> Bool {
  least = share_with(stakes, 0)
  least.group == 0
    or range_falls_to(floor, figure, has_floats, least, share_with(stakes, stakes.unexplored))
}

// A figure is wrong if it passes for nothing from `least` to `most`, and isn't confirmed unless it
// passes for it all.
spec fn range_falls_to(
  floor: Floor,
  figure: Figure,
  has_floats: Bool,
  least: Share,
  most: Share,
) -> Bool {
  if floor is :undecided {
    truth.is_too_low(least, figure, has_floats) or truth.is_too_high(most, figure, has_floats)
  } else {
    truth.is_too_high(least, figure, has_floats) or truth.is_too_low(most, figure, has_floats)
  }
}

// The share if the group gets all of the unexplored chance, and the row gets this much of that.
spec fn share_with(stakes: Stakes, gain: Int) -> Share {
  Share { own: stakes.own + gain, group: stakes.group + stakes.unexplored, whole: stakes.whole }
}

spec fn reaches(judged: Verdict, floor: Floor) -> Bool { judged == floor or judged is :disagrees }

spec fn says(all: [Finding], subject: Subject, floor: Floor) -> Bool {
  any finding in all {
    finding.subject == subject and reaches(finding.verdict, floor)
  }
}

// Returns what doesn't agree.
fn findings(found: Season, entries: [Entry]) -> List<Finding> {
  // Each subject is reported just if it isn't confirmed, and as wrong just if it's known to be.
  claim every subject: Subject {
    says(result, subject, :undecided) == falls_to(:undecided, subject, found, entries)
      and says(result, subject, :disagrees) == falls_to(:disagrees, subject, found, entries)
  }

  claim every finding in result { finding.verdict is not :agrees }
  claim every entry in entries { found.odds_of(entry.reward) is not none }

  var all = List<Finding>()
  for at, entry in entries {
    invariant every earlier in entries[..at] { found.odds_of(earlier.reward) is not none }
    invariant every subject: Subject {
      every floor: Floor {
        says(all, subject, floor) == some_entry_falls_to(floor, subject, entries[..at], found)
      }
    }

    of = found.odds_of(entry.reward) else panic("the season lists it")
    all.append(on_entry(entry, of, found))
  }

  all.append(unlisted(found, entries))
  if not found.unexplored.average.is_zero() {
    all.push(Finding {
      subject: :unexplored,
      verdict: :undecided,
      detail: "an unexplored path could give a reward that isn't in the table",
    })
  }

  all.filter(finding => finding.verdict is not :agrees)
}

fn on_entry(entry: Entry, of: PrizeOdds, found: Season) -> List<Finding> {
  proved require found.is_true_of(of)
  claim every subject: Subject {
    every floor: Floor {
      says(result, subject, floor) == entry_falls_to(floor, subject, entry, of, found)
    }
  }

  var all = List<Finding>()
  if entry.first_draw is some(figure) {
    all.push(on_cell(figure, :first_draw, entry.share_of, of, found))
  }

  if entry.average is some(figure) {
    all.push(on_cell(figure, :average, entry.share_of, of, found))
  }

  if entry.within is some(within) { all.push(on_promise(within, of, found.draws)) }
  all
}

fn unlisted(found: Season, entries: [Entry]) -> List<Finding> {
  claim every finding in result {
    finding.verdict is :disagrees and any of in found.rewards {
      finding.subject == :listing(of.name) and is_unlisted(of, entries, found)
    }
  }

  claim every of in found.rewards {
    if is_unlisted(of, entries, found) { says(result, :listing(of.name), :disagrees) }
  }

  listed = listed_rewards(entries, found.membership)
  found.rewards
    .filter(
      of => of.name is :named(_) and not of.chances.average.is_zero() and not listed.has(of.name)
    )
    .map(of => Finding {
      subject: :listing(of.name),
      verdict: :disagrees,
      detail: "it can drop, but isn't in the table",
    })
}

fn listed_rewards(entries: [Entry], membership: Groups) -> Set<Reward> {
  claim every reward: Reward {
    result.has(reward) == any entry in entries { membership.covers(entry.reward, reward) }
  }

  var listed = Set<Reward>()
  for entry in entries {
    if membership.by_name.get(entry.reward) is some(group) {
      listed.add_all(group.rewards)
    } else {
      listed.add(entry.reward)
    }
  }

  listed
}

fn overall(all: [Finding]) -> Verdict {
  claim (result is :agrees) == every finding in all { finding.verdict is :agrees }
  claim (result is :disagrees) == any finding in all { finding.verdict is :disagrees }

  all.max_by(finding => Int(finding.verdict))?.verdict else :agrees
}

fn on_cell(figure: Figure, span: Span, share_of: Reward?, of: PrizeOdds, found: Season) -> Finding {
  proved require found.is_true_of(of)
  claim result.subject == :figure(span, of.name, share_of)
  claim every floor: Floor {
    reaches(result.verdict, floor) == cell_falls_to(floor, figure, span, share_of, of, found)
  }

  if share_of is some(name) {
    return on_share(figure, span, of, found.odds_of(name) else panic("the season lists it"), found)
  }

  on_figure(
    :figure(span, of.name, none),
    figure,
    found.has_floats,
    of.chances.over(span),
    found.unexplored.over(span),
  )
}

fn on_figure(
  subject: Subject,
  figure: Figure,
  has_floats: Bool,
  explored: Fraction,
  unexplored: Fraction,
) -> Finding {
  claim result.subject == subject
  claim (result.verdict is not :agrees)
    == figure_falls_to(:undecided, figure, has_floats, explored, unexplored)
  claim (result.verdict is :disagrees)
    == figure_falls_to(:disagrees, figure, has_floats, explored, unexplored)

  accepts = allowances.for_chance(figure, has_floats)
  possible = Interval { low: explored, high: explored.add(unexplored) }
  proof range_is_judged(
    figure,
    has_floats,
    accepts,
    possible,
    truth.as_share(explored),
    sum_as_share(explored, unexplored),
  )
  Finding {
    subject,
    verdict: verdict.on_chance(accepts, possible),
    detail: "is advertised as {figure.text}, and is {describe(possible, figure)}",
  }
}

fn on_share(figure: Figure, span: Span, of: PrizeOdds, group: PrizeOdds, found: Season) -> Finding {
  proved require found.is_true_of(of), found.is_true_of(group)
  claim result.subject == :figure(span, of.name, group.name)
  claim every floor: Floor {
    reaches(result.verdict, floor) == share_falls_to(
      floor,
      figure,
      found.has_floats,
      truth.stakes(of.prize, group.prize, span, found),
    )
  }

  subject = Subject.figure(span, of.name, group.name)
  name = group.name.label()
  shown = "is advertised as {figure.text} of {name}"
  shares = verdict.possible_shares(
    of.chances.over(span),
    group.chances.over(span),
    found.unexplored.over(span),
  )
  spec stakes = truth.stakes(of.prize, group.prize, span, found)
  prove verdict.are_shares_of(shares, stakes)
  possible = shares else return Finding {
    subject,
    verdict: :disagrees,
    detail: "{shown}, and {name} has no chance",
  }

  // A share reaches either end of its range when the group gets all of the unexplored chance.
  total = group.chances.over(span).add(found.unexplored.over(span))
  accepts = allowances.for_share(figure, found.has_floats, total)
  proof fraction.shares_add(
    group.chances.over(span),
    found.unexplored.over(span),
    total,
    stakes.group,
    stakes.unexplored,
    stakes.whole,
  )
  proof range_is_judged(
    figure,
    found.has_floats,
    accepts,
    possible,
    share_with(stakes, 0),
    share_with(stakes, stakes.unexplored),
  )
  Finding {
    subject,
    verdict: verdict.on_chance(accepts, possible),
    detail: "{shown}, and is {describe(possible, figure)}",
  }
}

fn describe(possible: Interval, figure: Figure) -> Text {
  low = percent.format(possible.low, apart_from: figure.chance)
  high = percent.format(possible.high, apart_from: figure.chance)
  if low == high { low } else { "between {low} and {high}" }
}

fn on_promise(within: Int, of: PrizeOdds, draws: Int) -> Finding {
  judged = verdict.on_dry_spell(within, of.luck, draws)
  needed = verdict.draws_to_confirm(within)
  reason = if judged is :disagrees {
    "and a player can go {of.luck.dry_spell_found} without it"
  } else if draws < needed {
    "which needs --draws {needed} or more to confirm"
  } else {
    "and the longest dry spell may be {of.luck.dry_spell_limit}"
  }

  Finding {
    subject: :within(of.name),
    verdict: judged,
    detail: "it's advertised within {within.with_noun("draw", "draws")}, {reason}",
  }
}
