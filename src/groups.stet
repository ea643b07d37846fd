// Reads the groups that rewards are advertised in, such as tiers.
import graph
import ./reward { Reward }
import ./sheet { Sheet, TableError }

pub data Group {
  line: Int,             // of its first row
  rewards: Set<Reward>,  // its own, and those of the groups in it
}

// A group's name stands wherever a reward's can, so it has the same type.
pub type Groups { pub readonly by_name: Map<Reward, Group> }

pub fn Groups.new() -> Groups { Groups { by_name: Map() } }
pub fn Groups.has(self, name: Reward) -> Bool { @by_name.has(name) }

// Whether a draw that gives the reward counts toward this name, which is a group's or a reward's.
pub fn Groups.covers(self, name: Reward, reward: Reward) -> Bool {
  if @by_name.get(name) is some(group) { group.rewards.has(reward) } else { name == reward }
}

// Whether `group` is one, and has every reward that the name covers.
pub fn Groups.holds(self, group: Reward, name: Reward) -> Bool {
  claim result
    == (@has(group) and every reward: Reward {
      if @covers(name, reward) { @covers(group, reward) }
    })

  outer = @by_name.get(group) else return false
  inner = @by_name.get(name) else return outer.rewards.has(name)
  outer.rewards.has_all(inner.rewards)
}

data Row { line: Int, group: Reward, member: Reward }

pub fn parse(text: Str) -> Groups {
  rows = read_rows(text)
  rows_of = rows.group_by(row => row.group)
  nested = rows.filter(row => rows_of.has(row.member))
  var by_name = Map<Reward, Group>()
  for name in inner_first(rows_of.keys(), nested) {
    var rewards = Set<Reward>()
    for row in rows_of[name] {
      if rows_of.has(row.member) {
        rewards.add_all(by_name[row.member].rewards)
      } else {
        rewards.add(row.member)
      }
    }

    by_name[name] = Group { line: rows_of[name][0].line, rewards }
  }

  Groups { by_name }
}

fn read_rows(text: Str) -> List<Row> {
  var file = Sheet(text), rows = List<Row>()
  header = file.line()
  if file.columns().sorted() != ["group", "member"] {
    fail file.error("the columns have to be group and member")
  }

  while file.next() {
    rows.push(Row {
      line: file.line(),
      group: name_in(file, "group"),
      member: name_in(file, "member"),
    })
  }

  if rows.is_empty() {
    fail TableError { line: header, message: "there are no groups" }
  }

  rows
}

fn name_in(row: Sheet, column: Str) -> Reward {
  name = row.cell(column) else fail row.error("the {column} has no name")
  if name is "(nothing)" | "(unexplored)" { fail row.error("{name} can't be a {column}") }
  :named(name)
}

// Puts each group after those that are in it.
fn inner_first(names: [Reward], nested: [Row]) -> List<Reward> {
  match graph.dependency_order(names, nested.map(row => (row.group, row.member))) {
    :sorted(ordered) => ordered
    :cycle(circle) => {
      row = closing_row(circle, nested)
      fail TableError { line: row.line, message: "{row.group.label()} contains itself" }
    }
  }
}

// Each group in the circle has the next as a member, and the last has the first.
fn closing_row(circle: [Reward], rows: [Row]) -> Row {
  var open = Set<(Reward, Reward)>()
  for at, group in circle { open.add((group, circle[(at + 1) % circle.size])) }
  for row in rows {
    _ = open.swap_remove((row.group, row.member))
    if open.is_empty() { return row }
  }

  panic("a circle is made of rows")
}
