// Follows a run of draws, and works out the odds of each reward over it.
import ./chain { Branch, Chain }
import ./draw { Gap, Limits }
import ./fraction { Fraction }
import ./luck { Luck }
import ./machine { Machine, Reward }
import ./odds
import ./program { Program }

pub type DrawCount = Int where 1 <= it <= Size.max_items()

pub data Season {
  draws: DrawCount,
  rewards: List<RewardOdds>,  // the rarest first
  unexplored: Chances,
  gaps: Set<Gap>,
  can_loop: Bool,  // whether some path could stay inside one draw forever
}

pub data Chances { first_draw: Fraction, average: Fraction }
pub data RewardOdds { reward: Reward, chances: Chances, luck: Luck }

// The `expected` rewards are listed even if they never drop.
pub fn analyze(
  program: Program,
  draws: DrawCount,
  limits: Limits,
  expected: [Reward] = [],
) -> Season {
  var survey = Survey {}
  for reward in expected { _ = survey.outcome_of(reward) }
  transitions = survey.explore(program, draws, limits)

  first = odds.average_outcomes(transitions, 1)
  average = odds.average_outcomes(transitions, draws)
  var outcomes = survey.outcomes.entry_list()
  outcomes.sort_by(entry => entry.key.label())
  outcomes.sort_with((a, b) => average.shares[a.value].compare(average.shares[b.value]) < 0)

  Season {
    draws,
    rewards: outcomes.map(entry => RewardOdds {
      reward: entry.key,
      chances: Chances {
        first_draw: first.chance(entry.value),
        average: average.chance(entry.value),
      },
      luck: luck.of_reward(transitions, entry.value, draws),
    }),
    unexplored: Chances {
      first_draw: first.chance(chain.unexplored),
      average: average.chance(chain.unexplored),
    },
    gaps: survey.gaps,
    can_loop: survey.can_loop,
  }
}

// After an unexplored draw the counter is unknown, so every later draw is unexplored too.
const lost_state = 1

// A state that hasn't been followed yet, and the fewest draws that lead to it.
data Task { state: Size, machine: Machine, draws_before: Int }

type Survey {
  outcomes: Map<Reward, Size> = Map(),
  states: Map<Machine, Size> = Map(),
  rows: List<List<Branch>> = [unexplored_row(), unexplored_row()],
  waiting: Deque<Task> = Deque(),
  gaps: Set<Gap> = Set(),
  can_loop: Bool = false,
}

fn unexplored_branch(chance: Fraction) -> Branch {
  Branch { outcome: chain.unexplored, next: lost_state, chance }
}

fn unexplored_row() -> List<Branch> { [unexplored_branch(Fraction.one())] }

// Each state is followed once, however many paths and draws it turns up in.
fn Survey.explore(edit self, program: Program, draws: Int, limits: Limits) -> Chain {
  @waiting.push_back(Task { state: chain.start, machine: Machine(program), draws_before: 0 })
  var followed = 0
  while @waiting.pop_front() is some(task) and task.draws_before < draws {
    if followed == limits.states {
      @gaps.add(:too_many_states)
      break
    }

    followed += 1
    row = @row_for(program, task, limits)
    @rows[task.state] = row
  }

  Chain.of(@rows, @outcomes.size + 1) else panic("the chances of a draw don't add up to one")
}

fn Survey.row_for(edit self, program: Program, task: Task, limits: Limits) -> List<Branch> {
  found = draw.follow(program, task.machine, limits)
  if found.can_loop { @can_loop = true }

  var row = List<Branch>()
  for (ending, chance) in found.endings {
    row.push(match ending {
      :finished(reward, machine) => Branch {
        outcome: @outcome_of(reward),
        next: @state_of(machine, task.draws_before + 1),
        chance,
      }
      :abandoned(gap) => {
        @gaps.add(gap)
        unexplored_branch(chance)
      }
    })
  }

  row.sort_by(branch => branch.next)
  row
}

// Outcome 0 is taken by `chain.unexplored`.
fn Survey.outcome_of(edit self, reward: Reward) -> Size {
  fresh = @outcomes.size + 1
  @outcomes.get_or_insert(reward, fresh)
}

fn Survey.state_of(edit self, machine: Machine, draws_before: Int) -> Size {
  if @states.get(machine) is some(state) { return state }
  state = @rows.size
  @states[machine] = state
  @rows.push(unexplored_row())
  @waiting.push_back(Task { state, machine, draws_before })
  state
}

pub type Guarantee =
  | by_draw(Int)
  | almost_surely_by_draw(Int)  // only a path that rerolls forever could avoid it
  | avoidable
  | unknown

pub fn Season.guarantee(self, of: Luck) -> Guarantee {
  // A path that never finishes a draw gets no reward at all.
  claim if result is :by_draw(number) { of.guaranteed_by == number and not @can_loop }

  match of.guaranteed_by {
    some(number) => if @can_loop { :almost_surely_by_draw(number) } else { :by_draw(number) }
    none => if of.dry_spell_found == @draws { :avoidable } else { :unknown }
  }
}
