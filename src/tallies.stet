// Finds the numbers that go into a game's tallies, and can go nowhere that matters. The machine
// leaves their values aside, so states that differ only in their tallies are merged. All the code
// still runs, so it raises what it would have.
import graph { Graph }
import ./program { Routine }
import ./traffic { Place, Sum, Traffic }

// Fills in each instruction's `gives_amount` and `aside`. A float in a log line counts here, though
// it may not for a Program's `has_floats`.
pub fn mark(edit routines: [Routine], found: Traffic, has_any_float: Bool) {
  is_aside = places_left_aside(found, has_any_float)
  for number, edit routine in routines {
    for at, edit instruction in routine.code {
      instruction.gives_amount = found.tops[number].get(at + 1) is some([top, ..]) and is_aside[top]
      for depth, place in found.tops[number][at] {
        if is_aside[place] { instruction.aside.push(depth) }
      }
    }
  }
}

fn places_left_aside(found: Traffic, has_any_float: Bool) -> List<Bool> {
  flows = flows_of(found)
  sources = flows.reversed()

  // A message needs a number's value no more than a tally does.
  is_kept = reached(sources, found.counters + found.logged)

  // A sum that no counter keeps, such as a loop's own count of its tries, is followed as it is.
  var followed = found.read + found.sums.map(sum => sum.total).filter(total => not is_kept[total])
  is_read = reached(sources, followed)

  // So is a counter that's given something other than a number. What's read may be tested first.
  unread = found.non_numbers.filter(place => not is_read[place])
  may_be_no_number = reached(Graph.of_lists(found.copies), unread)
  followed += found.counters.filter(counter => may_be_no_number[counter])

  // So is a total that could grow large enough for Python to raise.
  if has_any_float {
    followed += too_large(found, flows, is_read, float_bits, _ => float_bits)
  }

  if not found.written_out.is_empty() {
    is_written_out = reached(sources, found.written_out)
    followed += too_large(found, flows, is_read, text_bits, sum => sum.times)
      .filter(place => is_written_out[place])
  }

  is_followed = reached(sources, followed)
  List.filled_by(flows.node_count, place => is_kept[place] and not is_followed[place])
}

fn reached(edges: Graph, starts: [Place]) -> List<Bool> {
  // allow(slow-guard): checking the starts is less work than the search.
  edges.reached(starts)
}

// There's an edge from each place to those that depend on it, unless it's read there.
fn flows_of(found: Traffic) -> Graph {
  var targets = copy found.copies
  for sum in found.sums {
    for term in sum.terms { targets[term].push(sum.total) }
  }

  for collection, picks in found.picks {
    for pick in picks { targets[collection].push(pick.item) }
  }

  Graph.of_lists(targets)
}

// Python raises OverflowError if it adds a float to an int of about this many bits.
const float_bits = 1024

// It raises ValueError if it writes out one of more than 4,300 digits, which takes more bits than
// this.
const text_bits = 14_284

// No number that's added to a tally is larger than a product of two ints.
const amount_bits = 128

// No run is long enough to add a number 2^63 times, so that gains a total at most this many bits.
const repeat_bits = 64

// Returns the places that could reach `limit` bits. A sum that adds a total to itself gains one for
// each of its `doublings`.
fn too_large(
  found: Traffic,
  flows: Graph,
  is_read: [Bool],
  limit: Int,
  doublings: fn(Sum) -> Int,
) -> List<Place> {
  cycles = flows.strongly_connected_components()
  var gains = List.filled(cycles.count, 0), doubled = List.filled(cycles.count, 0)
  for sum in found.sums.filter(sum => not is_read[sum.total]) {
    cycle = cycles.labels[sum.total]
    terms_fed_back = sum.terms.count(term => cycles.labels[term] == cycle)
    gains[cycle] = max(gains[cycle], if terms_fed_back == 0 { 1 } else { repeat_bits })
    if terms_fed_back > 1 { doubled[cycle] += doublings(sum) }
  }

  // A cycle comes after those that it feeds.
  var bits = List.filled(cycles.count, amount_bits), reaching = List<Place>()
  for cycle in reverse 0..cycles.count {
    grown = bits[cycle] + gains[cycle] + doubled[cycle]
    for place in cycles.members(cycle) {
      if grown >= limit {
        reaching.push(place)
        continue
      }

      for next in flows.successors(place) {
        bits[cycles.labels[next]] = max(bits[cycles.labels[next]], grown)
      }
    }
  }

  reaching
}
