// Why the searches in luck.stet find only what a player can really meet: each link stands for a
// move, so following a link makes a path one draw longer.
part of luck

proof fn explored_links_avoid(links: [Link], prize: Prize, path: [Move]) {
  require is_linked(links, path, prize), not prize.has(chain.unexplored)
  require every link in links { link.kind is not :unexplored }
  claim is_explored(path)

  if path.size > 0 { explored_links_avoid(links, prize, path[..path.size - 1]) }
}

// Where a player is after some draws.
spec data Position { size: Int, state: Int, spell: Int }

spec fn leads_to(
  path: [Move],
  position: Position,
  links: [Link],
  draws: Chain,
  prize: Prize,
) -> Bool {
  is_path(draws, path)
    and is_linked(links, path, prize)
    and path.size == position.size
    and state_after(path) == position.state
    and dry_spell(path, prize) == position.spell
}

spec fn is_reached(position: Position, links: [Link], draws: Chain, prize: Prize) -> Bool {
  any path: [Move] { leads_to(path, position, links, draws, prize) }
}

spec fn Position.after(self, link: Link) -> Position {
  Position {
    size: @size + 1,
    state: link.to,
    spell: if link.kind is :hit { 0 } else { @spell + 1 },
  }
}

proof fn start_is_reached(links: [Link], draws: Chain, prize: Prize) {
  claim is_reached(Position { size: 0, state: chain.start, spell: 0 }, links, draws, prize)
}

proof fn link_is_followed(
  position: Position,
  link: Link,
  links: [Link],
  draws: Chain,
  prize: Prize,
) {
  require is_reached(position, links, draws, prize), position.size < Size.max_items()
  require links.has(link), is_real(link, draws, prize), link.from == position.state
  claim is_reached(position.after(link), links, draws, prize)

  if draws.rows[link.from].first_where(move => stands_for(link, link.from, move, prize))
      is some(move) {
    prove every path: [Move] {
      if leads_to(path, position, links, draws, prize) {
        is_reached(position.after(link), links, draws, prize)
      }
    } by {
      // This is the longer path.
      prove leads_to(path + [move], position.after(link), links, draws, prize)
    }
  }
}

spec fn has_only_avoiders(
  waiting: [Bool],
  links: [Link],
  draws: Chain,
  prize: Prize,
  size: Int,
) -> Bool {
  every state, is_waiting in waiting {
    if is_waiting {
      is_reached(Position { size, state, spell: size }, links, draws, prize)
    }
  }
}

proof fn avoiders_stay_real(
  waiting: [Bool],
  next: [Bool],
  links: [Link],
  draws: Chain,
  prize: Prize,
  size: Int,
) {
  require are_real(links, draws, prize), size < Size.max_items()
  require has_only_avoiders(waiting, links, draws, prize, size),
    comes_from_misses(links, waiting, next)
  claim has_only_avoiders(next, links, draws, prize, size + 1)

  prove every link in links {
    if link.kind is not :hit and waiting.get(link.from) == true {
      is_reached(Position { size: size + 1, state: link.to, spell: size + 1 }, links, draws, prize)
    }
  } by {
    link_is_followed(Position { size, state: link.from, spell: size }, link, links, draws, prize)
  }
}

spec fn has_only_real_spells(
  spells: [Int],
  links: [Link],
  draws: Chain,
  prize: Prize,
  size: Int,
) -> Bool {
  every state, spell in spells {
    spell == unreached or is_reached(Position { size, state, spell }, links, draws, prize)
  }
}

proof fn spells_stay_real(
  spells: [Int],
  next: [Int],
  links: [Link],
  draws: Chain,
  prize: Prize,
  size: Int,
) {
  require are_real(links, draws, prize), size < Size.max_items()
  require has_only_real_spells(spells, links, draws, prize, size),
    comes_from_links(links, spells, next)
  claim has_only_real_spells(next, links, draws, prize, size + 1)

  prove every link in links {
    if link.from < spells.size and spells[link.from] != unreached {
      is_reached(
        Position { size, state: link.from, spell: spells[link.from] }.after(link),
        links,
        draws,
        prize,
      )
    }
  } by {
    link_is_followed(
      Position { size, state: link.from, spell: spells[link.from] },
      link,
      links,
      draws,
      prize,
    )
  }
}
