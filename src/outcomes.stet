// Gives each reward the number that it has in a chain.
import ./chain { Prize }
import ./groups { Groups }
import ./reward { Reward }

// Outcome 0 is taken by `chain.unexplored`, and no two rewards share a number.
pub type Outcomes { pub readonly numbers: Map<Reward, Size> }
  claim every at, entry in @numbers.entry_list() { entry.value == at + 1 }

pub fn Outcomes.new() -> Outcomes { Outcomes { numbers: Map() } }
pub fn Outcomes.count(self) -> Size { @numbers.size + 1 }

pub fn Outcomes.number(edit self, reward: Reward) -> Size {
  claim @numbers.get(reward) == result
  claim every known, number in old @numbers { @numbers.get(known) == number }

  fresh = @count()
  @numbers.get_or_insert(reward, fresh)
}

// Whether the prize has the outcomes of just the rewards that the name covers.
pub spec fn Outcomes.is_prize_for(self, prize: Prize, name: Reward, membership: Groups) -> Bool {
  not prize.has(chain.unexplored)
    and every reward, outcome in @numbers { prize.has(outcome) == membership.covers(name, reward) }
}

// The same, where a reward's prize has to be given as its one outcome.
pub spec fn Outcomes.is_named_by(self, prize: Prize, name: Reward, membership: Groups) -> Bool {
  @is_prize_for(prize, name, membership)
    and (membership.has(name) or (@numbers.get(name) is some(outcome) and prize == :only(outcome)))
}

// The name is that of a group, or of a reward that has a number.
pub fn Outcomes.prize_for(self, name: Reward, membership: Groups) -> Prize {
  claim @is_named_by(result, name, membership)

  if not membership.has(name) { return :only(@numbers[name]) }
  :any_of([false] + @numbers.map((reward, _) => membership.covers(name, reward)))
}
