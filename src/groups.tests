fn rewards_in(groups: Groups, name: Str) -> List<Text> {
  groups.by_name[:named(name)].rewards.map(reward => reward.label()).sorted()
}

test "a member may be a group from anywhere in the file, and counts once" {
  groups = parse("""
    group,member
    gear,weapon
    weapon,sword
    metal,sword
    weapon,bow
    metal,helm
    weapon,sword
    gear,metal
    """)
  expect rewards_in(groups, "weapon") == ["bow", "sword"]
  expect rewards_in(groups, "gear") == ["bow", "helm", "sword"]
  expect groups.by_name.size == 3 and groups.by_name[:named("metal")].line == 4
}

test "cells are read as the advertised table's are" {
  groups = parse("\u{feff}Member, group \r\n\"gem, red\", rare\r\n'(unexplored)',rare\r\n")
  expect rewards_in(groups, "rare") == ["'(unexplored)'", "gem, red"]
}

test "a file with other columns or no rows is refused at its header" {
  text = each(
    "",
    "group,member\n",
    "group\nrare",
    "group,reward\nrare,gem",
    "group,member,note\nrare,gem,new",
    "group,member,Member\nrare,gem,ruby",
  )
  expect parse(text) fails TableError { line: 1, .. }
  expect parse("\n\ngroup,reward\nrare,gem") fails TableError { line: 3, .. }
}

test "a row with a mistake is refused at that line" {
  row = each(
    "rare,",
    " ,gem",
    ",",
    "rare",
    "rare,(nothing)",
    "rare,(unexplored)",
    "(nothing),gem",
    "(unexplored),gem",
    "rare,rare",
  )
  expect parse("group,member\nrare,gem\n{row}\nrare,ruby") fails TableError { line: 3, .. }
}

test "a circle is refused at the row that closes it" {
  expect parse("group,member\nall,a\nb,c\na,b\nc,gem\nc,a\na,b") fails TableError {
    line: 6,
    message: "c contains itself",
  }
}

type Name = Int where 0 <= it < 8

// Returns all that a name leads to, by one row or more.
fn below(name: Int, rows: [(Name, Name)]) -> Set<Int> {
  var found = Set<Int>()
  for _ in rows {
    for (group, member) in rows {
      if group == name or found.has(group) { found.add(member) }
    }
  }

  found
}

test "a group holds just the rewards that its rows lead to, unless some lead back" (
  drawn: [(Name, Name); 6],
) {
  rows = drawn[..each(1..=6)]
  text = "group,member\n" + rows.map(((group, member)) => "{group},{member}\n").join("")
  names = Set.of(rows.map(row => Int(row.0)))
  if names.any(name => below(name, rows).has(name)) {
    line = {
      _ = parse(text)
      0
    } catch e {
      e.line
    }

    (group, member) = rows[line - 2]
    expect below(member, rows[..line - 1]).has(group)
    return
  }

  groups = parse(text)
  expect groups.by_name.size == names.size
  for name in names {
    rewards = below(name, rows).filter(member => not names.has(member))
    expect rewards_in(groups, "{name}") == rewards.map(reward => "{reward}").sorted()
  }
}
