// Reads the table of odds that players are shown.
import ./figures { Figure }
import ./groups { Groups }
import ./reward { Reward }
import ./season { Span }
import ./sheet { Sheet, TableError }

// What the table says about one reward or group.
pub data Entry {
  reward: Reward,
  first_draw: Figure?,
  average: Figure?,
  within: Int?,              // any run of this many draws gives the reward
  share_of: Reward? = none,  // the group that the figures are shares of
}

pub fn Entry.figure(self, span: Span) -> read Figure? {
  match span {
    :first_draw => @first_draw
    :average => @average
  }
}

// Whether each share is of a group that holds all of that row's rewards.
pub spec fn has_sound_shares(entries: [Entry], membership: Groups) -> Bool {
  every entry in entries { entry.has_sound_share(membership) }
}

pub spec fn Entry.has_sound_share(self, membership: Groups) -> Bool {
  if @share_of is some(group) { membership.holds(group, @reward) } else { true }
}

const columns: List<Text> = ["reward", "chance", "average", "within", "of"]

pub fn parse(text: Str, membership: Groups = Groups.new()) -> List<Entry> {
  claim if succeeds { has_sound_shares(result, membership) }

  var rows = Sheet(text), entries = List<Entry>()

  // To skip a misspelled column would be to skip its checks.
  if not rows.columns().has("reward") or not rows.columns().all(name => columns.has(name)) {
    fail TableError {
      line: 1,
      message: "the columns have to be reward, and any of chance, average, within and of",
    }
  }

  while rows.next() {
    entry = entry_at(rows)
    if entry.share_problem(membership) is some(message) { fail rows.error(message) }
    if entries.any(
      earlier => earlier.reward == entry.reward and earlier.share_of == entry.share_of
    ) {
      kind = if entry.share_of is some(group) { " as a share of {group.label()}" } else { "" }
      fail rows.error("{entry.reward.label()} is listed twice{kind}")
    }

    entries.push(entry)
  }

  entries
}

fn entry_at(row: Sheet) -> Entry {
  name = row.cell("reward") else fail row.error("the reward has no name")
  entry = Entry {
    reward: Reward.of_label(name),
    first_draw: figure_in(row, "chance"),
    average: figure_in(row, "average"),
    within: draws_in(row, "within"),
    share_of: row.cell("of").map(group => Reward.of_label(group)),
  }

  if entry is Entry { first_draw: none, average: none, within: none, .. } {
    fail row.error("{name} has no figures")
  }

  entry
}

fn Entry.share_problem(self, membership: Groups) -> Text? {
  group = try @share_of
  if not membership.has(group) { return "{group.label()} isn't a group" }
  if not membership.holds(group, @reward) {
    part = if membership.has(@reward) { "every reward of " } else { "" }
    return "{group.label()} doesn't hold {part}{@reward.label()}"
  }

  if @within is none { none } else { "a row can't have both `of` and `within`" }
}

fn draws_in(row: Sheet, column: Str) -> Int? {
  text = try row.cell(column)
  if text.to_int() is some(draws) and draws >= 1 { return draws }
  fail row.error("`{text}` isn't a number of draws")
}

fn figure_in(row: Sheet, column: Str) -> Figure? {
  text = try row.cell(column)
  figures.parse(text)
    else fail row.error("`{text}` isn't a chance such as 0.6%, ~1.6%, 3/500 or 1 in 200")
}
