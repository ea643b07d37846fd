// Lays out a season's odds for people to read.
import printf
import unicode { Align }
import ./audit { Comparison }
import ./draw { Gap }
import ./fraction { Fraction }
import ./luck { Luck }
import ./percent
import ./season { Guarantee, PrizeOdds, Season }

pub type Style = percentages | fractions

const headings: List<Text> = [
  "First draw", "Average", "At least once", "Longest dry spell", "Guaranteed",
]

const alignments: List<Align> = [:left, :right, :right, :right, :right, :left]

pub fn odds(found: Season, style: Style) -> Text {
  var rows = rows_for(found, "Reward", found.rewards, style)
  rows.push([
    "(unexplored)",
    style.show(found.unexplored.first_draw),
    style.show(found.unexplored.average),
  ])

  "Odds over {found.draws.with_noun("draw", "draws")}\n\n"
    + unicode.format_table(rows, alignments)
    + group_table(found, style)
    + caveats(found)
}

fn group_table(found: Season, style: Style) -> Text {
  if found.groups.is_empty() { return "" }
  "\n" + unicode.format_table(rows_for(found, "Group", found.groups, style), alignments)
}

fn rows_for(found: Season, title: Text, listed: [PrizeOdds], style: Style) -> List<List<Text>> {
  var rows: List<List<Text>> = [[title] + headings]
  for of in listed { rows.push(row_for(found, of, style)) }
  rows
}

fn row_for(found: Season, of: PrizeOdds, style: Style) -> List<Text> {
  chances: List<Text> = [
    of.name.label(),
    style.show(of.chances.first_draw),
    style.show(of.chances.average),
  ]
  if of.name is :nothing { return chances }
  chances
    + [style.show(of.luck.at_least_once), dry_spell(of.luck), describe(found.guarantee(of.luck))]
}

fn Style.show(self, chance: Fraction) -> Text {
  match self {
    :percentages => percent.format(chance)
    :fractions => "{chance}"
  }
}

fn dry_spell(of: Luck) -> Text {
  if of.dry_spell_found == of.dry_spell_limit { return "{of.dry_spell_found}" }
  "{of.dry_spell_found} to {of.dry_spell_limit}"
}

fn describe(guarantee: Guarantee) -> Text {
  match guarantee {
    :by_draw(number) => "by draw {number}"
    :almost_surely_by_draw(number) => "almost surely by draw {number}"
    :avoidable => "no"
    :unknown => "unknown"
  }
}

fn caveats(found: Season) -> Text {
  var lines = List<Text>()
  if not found.gaps.is_empty() {
    lines.push("Each chance is a lower bound, since some paths are unexplored:")
  }

  for gap in Gap.all.filter(gap => found.gaps.has(gap)) { lines.push("- {explain(gap)}") }
  if (found.rewards + found.groups).any(
    of => of.name is :named(_) and found.guarantee(of.luck) is :almost_surely_by_draw(_)
  ) {
    lines.push("A reroll loop has no limit. It ends with probability 1, but not on every path.")
  }

  if lines.is_empty() { "" } else { "\n{lines.join("\n")}\n" }
}

table explain(gap: Gap) -> Str {
  :too_many_rolls  => "A draw can make more rolls than --max-rolls allows."
  :too_many_states => "There are more states than --max-states allows."
  :too_deep        => "Calls can nest more deeply than Python allows."
  :endless         => "A draw can enter a loop that never ends."
}

pub fn comparison(compared: Comparison) -> Text {
  var text = match compared.verdict {
    :agrees => "\nThe advertised table agrees with the code.\n"
    :undecided => "\nThe advertised table couldn't be confirmed.\n"
    :disagrees => "\nThe advertised table disagrees with the code.\n"
  }

  for finding in compared.findings {
    label = if finding.verdict is :disagrees { "WRONG  " } else { "UNSURE " }
    text.add("{label} {printf.replace_control_chars(finding.text())}\n")
  }

  text
}
