// Generated tables for a sample chain, and what's wrong with each, from a look at every path.
import ./fraction { Fraction }
import ./sample_chains { Sample, Walk }

// How a cell compares with what the explored paths give. `over` is beyond the unexplored ones too.
pub type Cell = blank | right | under | highest | over
pub type Promise = blank | shortest | broken | loose
pub data Row { chance: Cell, average: Cell, within: Promise }

pub type SampleTable {
  pub readonly csv: Text,
  pub readonly wrong: List<Text>,  // how each line that says WRONG has to begin
  is_open: Bool,
}

pub fn SampleTable.exit_code(self) -> u8 {
  if not @wrong.is_empty() { 1 } else if @is_open { 3 } else { 0 }
}

// Every path of a game. One that hangs ends there.
data Game { walks: List<Walk>, draws: Int }

// There's a row for gems and one for coal.
pub fn SampleTable.new(sample: Sample, can_hang: Bool, draws: Int, rows: [Row; 2]) -> SampleTable {
  var game = Game { walks: sample.walks(draws), draws }
  for edit walk in game.walks {
    if can_hang and walk.outcomes.find(0) is some(at) { walk.outcomes.truncate(at) }
  }

  var made = SampleTable {
    csv: "reward,chance,average,within\n",
    wrong: [],
    is_open: game.walks.any(walk => walk.outcomes.size < draws),
  }

  made.add_row(game, "gem", 1, rows[0])
  made.add_row(game, "coal", 2, rows[1])
  made
}

fn SampleTable.add_row(edit self, game: Game, name: Str, outcome: Int, row: Row) {
  if row is Row { chance: :blank, average: :blank, within: :blank } {
    if game.walks.any(walk => walk.outcomes.has(outcome)) { @wrong.push("{name}: it can drop") }
    return
  }

  chance = @figure("{name}: the first draw", row.chance, game.chances(outcome, 1))
  average = @figure("{name}: the average", row.average, game.chances(outcome, game.draws))
  within =
    @promise("{name}: it's advertised within", row.within, game.dry_spell(outcome), game.draws)
  @csv.add("{name},{chance},{average},{within}\n")
}

fn SampleTable.figure(edit self, subject: Str, cell: Cell, possible: (Fraction, Fraction)) -> Text {
  (least, most) = possible
  step = Fraction.ratio(1, 100_000_000_000)
  shown = match cell {
    :blank => return ""
    :right => least
    :under => least.checked_sub(step) else least
    :highest => most
    :over => if most.is_one() { most } else { most.add(step) }
  }

  if not (least.is_at_most(shown) and shown.is_at_most(most)) { @wrong.push(subject) }
  "{shown.numerator}/{shown.denominator}"
}

fn SampleTable.promise(edit self, subject: Str, cell: Promise, dry_spell: Int, draws: Int) -> Text {
  within = match cell {
    :blank => return ""
    :shortest => dry_spell + 1
    :broken => max(dry_spell, 1)
    :loose => dry_spell + 2
  }

  if dry_spell >= within { @wrong.push(subject) }
  if draws < 2 * within { @is_open = true }
  "{within}"
}

// Returns the least and the most that the chance per draw can be, over the first `count` draws.
fn Game.chances(self, outcome: Int, count: Int) -> (Fraction, Fraction) {
  var least = Fraction.zero(), most = Fraction.zero()
  for walk in @walks {
    known = walk.outcomes.first_items(count)
    hits = known.count(found => found == outcome)
    least = least.add(walk.chance.mul(Fraction.ratio(hits, count)))
    most = most.add(walk.chance.mul(Fraction.ratio(hits + count - known.size, count)))
  }

  (least, most)
}

fn Game.dry_spell(self, outcome: Int) -> Int {
  spells = @walks.flat_map(
    walk => walk.outcomes.split_where(found => found == outcome).map(part => part.size)
  )
  spells.max() else 0
}
