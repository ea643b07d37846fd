// Reads the table of odds that players are shown.
part proofs/advertised

import big { Nat }
import ./fraction { Fraction, at_most, is_close, is_ratio, is_sum, ratio_minus }
import ./groups { Groups }
import ./interval { Interval, is_widened }
import ./machine { Reward }
import ./season { Span }
import ./sheet { Sheet, TableError }
import ./truth { Share }
import ./verdict

// What the table says about one reward or group.
pub data Entry {
  reward: Reward,
  first_draw: Figure?,
  average: Figure?,
  within: Int?,              // any run of this many draws gives the reward
  share_of: Reward? = none,  // the group that the figures are shares of
}

pub fn Entry.figure(self, span: Span) -> read Figure? {
  match span {
    :first_draw => @first_draw
    :average => @average
  }
}

// Whether each share is of a group that holds all of that row's rewards.
pub spec fn has_sound_shares(entries: [Entry], membership: Groups) -> Bool {
  every entry in entries { entry.has_sound_share(membership) }
}

pub spec fn Entry.has_sound_share(self, membership: Groups) -> Bool {
  if @share_of is some(group) { membership.holds(group, @reward) } else { true }
}

// A chance as it's written, and the true chances that it stands for.
pub data Figure {
  text: Text,
  chance: Fraction,
  with_floats: Interval,
  without_floats: Interval,

  // What the allowance for floats is added to: its rounding range, or an exact figure itself. It's
  // none if the figure has to match exactly.
  bare: Interval?,
}

pub fn Figure.accepts(self, has_floats: Bool) -> Interval {
  if has_floats { @with_floats } else { @without_floats }
}

// Whether the interval tells just when the share is too high for the figure, and when too low.
pub spec fn Figure.is_judged_by(self, accepts: Interval, has_floats: Bool, share: Share) -> Bool {
  (ratio_minus(share.own, share.group, accepts.high) > 0)
      == truth.is_too_high(share, self, has_floats)
    and (ratio_minus(share.own, share.group, accepts.low) < 0)
      == truth.is_too_low(share, self, has_floats)
}

// Returns the true shares that it stands for, of a group that has this chance.
pub fn Figure.accepts_as_share(self, has_floats: Bool, group: Fraction) -> Interval {
  claim every share: Share {
    if share.own >= 0 and share.group > 0 and is_ratio(group, share.group, share.whole) {
      @is_judged_by(result, has_floats, share)
    }
  }

  if not has_floats { return @without_floats }
  bare = @bare else return @with_floats
  allowance = share_allowance(group)
  accepts = bare.widened(allowance)
  prove every share: Share {
    if share.own >= 0 and share.group > 0 and is_ratio(group, share.group, share.whole) {
      @is_judged_by(accepts, has_floats, share)
    }
  } by {
    allowance_is_added(accepts, bare, allowance, share)
  }

  accepts
}

// No float is exactly 0.6%, and random() can be off by about 10^-16 however small its threshold is.
fn trillionth() -> Fraction { Fraction.ratio(1, 1_000_000_000_000) }

// Dividing by a group's chance magnifies that error.
fn share_allowance(group: Fraction) -> Fraction {
  claim every share: Share {
    if share.group > 0 and is_ratio(group, share.group, share.whole) { is_allowance(result, share) }
  }

  most = Fraction.ratio(1, 1_000_000)
  scaled = trillionth().checked_div(group) else return most
  prove is_ratio(scaled, group.denominator.value(), 1_000_000_000_000 * group.numerator.value())
  allowance = if scaled.is_at_most(most) { scaled } else { most }
  prove every share: Share {
    if share.group > 0 and is_ratio(group, share.group, share.whole) {
      is_allowance(allowance, share)
    }
  } by {
    fraction.ratio_compares(scaled, share.whole, 1_000_000_000_000 * share.group, most)
  }

  allowance
}

const columns: List<Text> = ["reward", "chance", "average", "within", "of"]

pub fn parse(text: Str, membership: Groups = Groups.new()) -> List<Entry> {
  claim if succeeds { has_sound_shares(result, membership) }

  var rows = Sheet(text), entries = List<Entry>()

  // To skip a misspelled column would be to skip its checks.
  if not rows.columns().has("reward") or not rows.columns().all(name => columns.has(name)) {
    fail TableError {
      line: 1,
      message: "the columns have to be reward, and any of chance, average, within and of",
    }
  }

  while rows.next() {
    entry = entry_at(rows)
    if entry.share_problem(membership) is some(message) { fail rows.error(message) }
    if entries.any(
      earlier => earlier.reward == entry.reward and earlier.share_of == entry.share_of
    ) {
      kind = if entry.share_of is some(group) { " as a share of {group.label()}" } else { "" }
      fail rows.error("{entry.reward.label()} is listed twice{kind}")
    }

    entries.push(entry)
  }

  entries
}

fn entry_at(row: Sheet) -> Entry {
  name = row.cell("reward") else fail row.error("the reward has no name")
  entry = Entry {
    reward: Reward.of_label(name),
    first_draw: figure_in(row, "chance"),
    average: figure_in(row, "average"),
    within: draws_in(row, "within"),
    share_of: row.cell("of").map(group => Reward.of_label(group)),
  }

  if entry is Entry { first_draw: none, average: none, within: none, .. } {
    fail row.error("{name} has no figures")
  }

  entry
}

fn Entry.share_problem(self, membership: Groups) -> Text? {
  group = try @share_of
  if not membership.has(group) { return "{group.label()} isn't a group" }
  if not membership.holds(group, @reward) {
    part = if membership.has(@reward) { "every reward of " } else { "" }
    return "{group.label()} doesn't hold {part}{@reward.label()}"
  }

  if @within is none { none } else { "a row can't have both `of` and `within`" }
}

fn draws_in(row: Sheet, column: Str) -> Int? {
  text = try row.cell(column)
  if text.to_int() is some(draws) and draws >= 1 { return draws }
  fail row.error("`{text}` isn't a number of draws")
}

fn figure_in(row: Sheet, column: Str) -> Figure? {
  text = try row.cell(column)
  figure_of(text)
    else fail row.error("`{text}` isn't a chance such as 0.6%, ~1.6%, 3/500 or 1 in 200")
}

fn figure_of(text: Str) -> Figure? {
  if text.strip_prefix("~") is some(rounded) {
    (chance, last_place) = try percentage(rounded)
    if chance.complement() is none { return none }
    bare = Interval.at(chance).widened(last_place.mul(Fraction.ratio(1, 2)))
    return Figure {
      text,
      chance,
      with_floats: bare.widened(trillionth()),
      without_floats: bare,
      bare,
    }
  }

  exact_figure(text, try (percentage(text)?.0 else ratio(text)))
}

fn exact_figure(text: Str, chance: Fraction) -> Figure? {
  // However rare the reward is, code without floats has to match the figure's first 12 digits.
  claim if result is some(figure) {
    every actual: Fraction {
      if verdict.holds(figure.accepts(false), actual) {
        is_close(actual, chance, 1_000_000_000_000)
      }
    }
  }

  rest = try chance.complement()

  // 0% means never and 100% means always, and nothing that's near them may pass for them.
  is_extreme = chance.is_at_most(trillionth()) or rest.is_at_most(trillionth())
  allowance = if is_extreme { Fraction.zero() } else { trillionth() }

  // Without floats, the allowance is only for a decimal that's been cut short.
  margin = allowance.mul(chance)
  prove is_small(margin, chance)
  bare = Interval.at(chance)
  without_floats = bare.widened(margin)
  prove every actual: Fraction {
    if verdict.holds(without_floats, actual) { is_close(actual, chance, 1_000_000_000_000) }
  } by {
    small_margin_keeps_close(without_floats, bare, margin, actual)
  }

  Figure {
    text,
    chance,
    with_floats: bare.widened(allowance),
    without_floats,
    bare: if is_extreme { none } else { bare },
  }
}

// Returns the chance, and what its last digit is worth.
fn percentage(text: Str) -> (Fraction, Fraction)? {
  (whole, decimals) = (try text.strip_suffix("%")).trim().cut('.')
  places = decimals else ""
  scale = Nat.from_u64(10).pow(places.size + 2)
  (Fraction(try Nat.parse_decimal(whole + places), scale), Fraction(Nat.from_u64(1), scale))
}

fn ratio(text: Str) -> Fraction? {
  (top, bottom) = if text.contains("/") { text.cut('/') } else { text.cut_text(" in ") }
  denominator = try Nat.parse_decimal((try bottom).trim())
  if denominator.is_zero() { return none }
  Fraction(try Nat.parse_decimal(top.trim()), denominator)
}
