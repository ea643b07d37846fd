// Small generated chains, and every path through them, for tests to compare with.
import ./chain { Branch, Chain }
import ./fraction { Fraction }

pub const outcome_count = 3

pub type DrawCount = Int where 1 <= it <= 4
type Index = Int where 0 <= it < 3
type Weight = Int where 1 <= it <= 5
pub data SampleBranch { outcome: Index, next: Index, weight: Weight }

pub data SampleState {
  first: SampleBranch,
  second: SampleBranch?,
  third: SampleBranch?,
  is_heavy: Bool,
}

pub data Sample { states: [SampleState; 3] }

pub data Walk { outcomes: List<Int>, state: Int, chance: Fraction }

fn SampleState.present(self) -> List<SampleBranch> {
  [@first, @second, @third].filter_map(branch => branch)
}

// Heavy states have long totals, with few factors in common.
fn SampleState.weight_of(self, branch: SampleBranch) -> Int {
  branch.weight + if @is_heavy { 10.pow(18) } else { 0 }
}

fn SampleState.branches(self) -> List<Branch> {
  present = @present()
  whole = present.sum(branch => @weight_of(branch))
  present.map(branch => Branch {
    outcome: branch.outcome,
    next: branch.next,
    chance: Fraction.ratio(@weight_of(branch), whole),
  })
}

pub fn Sample.chain(self) -> Chain {
  Chain.of(@states.map(state => state.branches()), outcome_count) else panic("each row adds up")
}

// Returns a drop function with these odds. Outcome 1 is a gem and 2 is coal. Outcome 0 gives
// nothing, or else hangs, which leaves it unexplored.
pub fn Sample.source(self, can_hang: Bool) -> Text {
  rows = @states.map(state => {
    present = state.present()
    weights = present.map(branch => state.weight_of(branch))
    "({present.map(branch => (branch.outcome, branch.next))}, {weights})"
  })

  """
    import random
    ROWS = [{rows.join(", ")}]
    def drop(state):
        outcome, state = random.choices(ROWS[state][0], ROWS[state][1])[0]
        while outcome == 0 and {if can_hang { "True" } else { "False" }}:
            pass
        return [None, "gem", "coal"][outcome], state
    """
}

// Lists every run of `count` draws, with nothing merged.
pub fn Sample.walks(self, count: Int) -> List<Walk> {
  if count == 0 {
    return [Walk { outcomes: [], state: 0, chance: Fraction.one() }]
  }

  @walks(count - 1).flat_map(walk => @states[walk.state].branches().map(branch => Walk {
    outcomes: walk.outcomes + [branch.outcome],
    state: branch.next,
    chance: walk.chance.mul(branch.chance),
  }))
}
