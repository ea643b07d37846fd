// Gives each reward the number that it has in a chain.
import ./machine { Reward }

// Outcome 0 is taken by `chain.unexplored`, and no two rewards share a number.
pub type Outcomes { pub readonly numbers: Map<Reward, Size> }
  claim every at, entry in @numbers.entry_list() { entry.value == at + 1 }

pub fn Outcomes.new() -> Outcomes { Outcomes { numbers: Map() } }
pub fn Outcomes.count(self) -> Size { @numbers.size + 1 }

pub fn Outcomes.number(edit self, reward: Reward) -> Size {
  claim @numbers.get(reward) == result
  claim every known, number in old @numbers { @numbers.get(known) == number }

  fresh = @count()
  @numbers.get_or_insert(reward, fresh)
}
