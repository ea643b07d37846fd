// Follows a run of draws, and works out the odds of each reward over it.
part proofs/season

import big { Nat }
import ./chain { Branch, Chain, Move, Prize }
import ./digest { Numbering }
import ./draw { Gap, Limits }
import ./fraction { Fraction, adds_up_to_one, is_ratio }
import ./groups { Groups }
import ./luck { Luck }
import ./machine { Machine }
import ./odds { Odds }
import ./outcomes { Outcomes }
import ./program { Program }
import ./reward { Reward }
import ./runs { avoids, can_avoid, is_explored, is_path }
import ./sheet { TableError }
import ./weights

pub type DrawCount = Int where 1 <= it <= Size.max_items()

pub type Season {
  pub readonly draws: DrawCount,
  pub readonly rewards: List<PrizeOdds>,  // the rarest first
  pub readonly unexplored: Chances,
  pub readonly groups: List<PrizeOdds>,  // the rarest first
  pub readonly membership: Groups,
  pub readonly gaps: Set<Gap>,
  pub readonly can_loop: Bool,    // whether some path could stay inside one draw forever
  pub readonly has_floats: Bool,  // whether the code does, so that its odds may be a little off

  // What the figures were worked out from.
  pub readonly transitions: ProofOnly<Chain>,
  pub readonly outcomes: ProofOnly<Outcomes>,
}
  // The rewards' chances and the unexplored remainder add up to exactly one.
  claim adds_up_to_one([@unexplored.first_draw] + @rewards.map(of => of.chances.first_draw))
  claim adds_up_to_one([@unexplored.average] + @rewards.map(of => of.chances.average))
  // Each outcome is listed once, with its own figures.
  claim @outcomes.numbers.size + 1 == @transitions.outcome_count
  claim every reward, _ in @outcomes.numbers {
    any of in @rewards { of.name == reward }
  }
  claim every at, of in @rewards {
    every earlier in 0..at { @rewards[earlier].name != of.name }
  }
  claim every of in @rewards {
    @outcomes.numbers.get(of.name) is some(outcome)
      and of.prize == :only(outcome)
      and of.describes(@transitions, @draws)
  }
  claim @unexplored.are_of(@transitions, :only(chain.unexplored), @draws)
  // Each group is listed too, with the figures of a prize that any of its rewards wins.
  claim every name, _ in @membership.by_name {
    not @outcomes.numbers.has(name) and any of in @groups { of.name == name }
  }
  claim every of in @groups {
    @membership.has(of.name)
      and @outcomes.is_prize_for(of.prize, of.name, @membership)
      and of.describes(@transitions, @draws)
  }

pub data Chances { first_draw: Fraction, average: Fraction }

// The draws that a chance is taken over.
pub type Span = first_draw | average

pub fn Chances.over(self, span: Span) -> Fraction {
  match span {
    :first_draw => @first_draw
    :average => @average
  }
}

pub spec fn Season.draws_in(self, span: Span) -> Int {
  if span is :first_draw { 1 } else { @draws }
}

// The figures of a reward, or of a group that's taken as one.
pub data PrizeOdds { name: Reward, chances: Chances, luck: Luck, prize: Prize }

pub spec fn Chances.are_of(self, transitions: Chain, prize: Prize, draws: Int) -> Bool {
  weights.is_average(@first_draw, transitions, 1, prize)
    and weights.is_average(@average, transitions, draws, prize)
}

pub spec fn PrizeOdds.describes(self, transitions: Chain, draws: Int) -> Bool {
  @chances.are_of(transitions, @prize, draws)
    and @luck.has_true_guarantee(transitions, @prize, draws)
    and @luck.has_true_dry_spells(transitions, @prize, draws)
}

// Whether a player can make these draws within the run.
pub spec fn Season.can_take(self, path: [Move]) -> Bool {
  is_path(@transitions, path) and path.size <= @draws
}

// Looks up a reward or a group.
pub fn Season.odds_of(self, name: Reward) -> read PrizeOdds? {
  claim if result is some(of) { of.name == name and @is_true_of(of) }
  claim if @membership.has(name) { result is not none }

  listed = if @membership.has(name) { @groups } else { @rewards }
  listed.first_where(of => of.name == name)
}

// Whether these are the figures of just the rewards that their name covers.
pub spec fn Season.is_true_of(self, of: PrizeOdds) -> Bool {
  @is_prize_for(of.prize, of.name) and of.describes(@transitions, @draws)
}

pub spec fn Season.is_prize_for(self, prize: Prize, name: Reward) -> Bool {
  @outcomes.is_prize_for(prize, name, @membership)
}

// The `expected` names, and the rewards in groups, are listed even if they never drop.
pub fn analyze(
  program: Program,
  draws: DrawCount,
  limits: Limits,
  expected: [Reward] = [],
  membership: Groups = Groups.new(),
) -> Season {
  claim if succeeds {
    result.draws == draws
      and result.has_floats == program.has_floats
      and identical(result.membership, membership)
  }

  var survey = Survey {}
  for name in expected {
    if not membership.has(name) { _ = survey.outcomes.number(name) }
  }

  for _, group in membership.by_name {
    for reward in group.rewards { _ = survey.outcomes.number(reward) }
  }

  transitions = survey.explore(program, draws, limits)
  for name, group in membership.by_name {
    if survey.outcomes.numbers.has(name) {
      fail TableError {
        line: group.line,
        message: "{name.label()} is a reward, so it can't be a group",
      }
    }
  }

  summarize(transitions, survey, membership, draws, program.has_floats)
}

fn summarize(
  transitions: Chain,
  survey: Survey,
  membership: Groups,
  draws: DrawCount,
  has_floats: Bool,
) -> Season {
  require transitions.outcome_count == survey.outcomes.count()
  proved require every name, _ in membership.by_name { not survey.outcomes.numbers.has(name) }
  claim result.draws == draws and result.can_loop == survey.can_loop
  claim result.has_floats == has_floats and identical(result.membership, membership)
  claim identical(result.transitions, transitions) and identical(result.outcomes, survey.outcomes)

  run = Run(transitions, draws)
  rewards = run.rows_for(survey.outcomes.numbers.keys(), survey.outcomes, membership)
  unexplored = run.chances_of(:only(chain.unexplored))
  spec names = rewards.map(of => of.name)

  // Sorting the rewards repeats none, and loses no share.
  prove names.all_distinct(name => name)
  prove every at, of in rewards { names[at] == of.name }
  proof chances_add_up(
    run.first,
    survey.outcomes,
    names,
    unexplored.first_draw,
    rewards.map(of => of.chances.first_draw),
  )
  proof chances_add_up(
    run.average,
    survey.outcomes,
    names,
    unexplored.average,
    rewards.map(of => of.chances.average),
  )
  Season {
    draws,
    rewards,
    unexplored,
    groups: run.rows_for(membership.by_name.keys(), survey.outcomes, membership),
    membership,
    gaps: survey.gaps,
    can_loop: survey.can_loop,
    has_floats,
    transitions: proof_only(transitions),
    outcomes: proof_only(survey.outcomes),
  }
}

// What the figures of every reward and group are worked out from.
type Run { transitions: read Chain, draws: DrawCount, first: Odds, average: Odds }
  // The first draw is the average over a run of one.
  claim odds.are_average_outcomes(@first, @transitions, 1)
  claim odds.are_average_outcomes(@average, @transitions, @draws)

fn Run.new(transitions: Chain, draws: DrawCount) -> Run {
  claim identical(result.transitions, transitions) and result.draws == draws

  Run {
    transitions,
    draws,
    first: odds.average_outcomes(transitions, 1),
    average: odds.average_outcomes(transitions, draws),
  }
}

fn Run.chances_of(self, prize: Prize) -> Chances {
  claim result.are_of(@transitions, prize, @draws) and @gives(result, prize)

  chances = Chances { first_draw: @first.chance_of(prize), average: @average.chance_of(prize) }

  // Each share is the prize's true chance over its own draws.
  proof odds.share_is_chance(chances.first_draw, @first, @transitions, 1, prize)
  proof odds.share_is_chance(chances.average, @average, @transitions, @draws, prize)
  chances
}

// Returns the figures of these rewards or groups, the rarest first.
fn Run.rows_for(self, names: [Reward], numbered: Outcomes, membership: Groups) -> List<PrizeOdds> {
  claim is_permutation(result.map(of => of.name), names)
  claim every of in result {
    numbered.is_named_by(of.prize, of.name, membership)
      and of.describes(@transitions, @draws)
      and @gives(of.chances, of.prize)
  }

  listed = rarest_first(names, numbered, membership, @average)
  rows = listed.map(ranked => PrizeOdds {
    name: ranked.name,
    chances: @chances_of(ranked.prize),
    luck: luck.of_prize(@transitions, ranked.prize, @draws),
    prize: ranked.prize,
  })

  prove rows.map(of => of.name) == listed.map(ranked => ranked.name)
  rows
}

// The share is the prize's part of the average.
data Ranked { name: Reward, prize: Prize, share: Nat }

// A tie goes by the names.
fn rarest_first(
  names: [Reward],
  numbered: Outcomes,
  membership: Groups,
  average: Odds,
) -> List<Ranked> {
  claim is_permutation(result.map(ranked => ranked.name), names)
  claim every ranked in result { numbered.is_named_by(ranked.prize, ranked.name, membership) }

  var listed = names.map(name => {
    prize = numbered.prize_for(name, membership)
    Ranked { name, prize, share: average.added_shares(prize) }
  })

  prove listed.map(ranked => ranked.name) == names
  listed.sort_by(ranked => ranked.name.label())
  listed.sort_with((a, b) => a.share.compare(b.share) < 0)
  listed
}

// After an unexplored draw the counter is unknown, so every later draw is unexplored too.
const lost_state = 1

// A state that hasn't been followed yet, and the fewest draws that lead to it.
data Task { state: Size, machine: Machine, draws_before: Int }

type Survey {
  outcomes: Outcomes = Outcomes.new(),
  states: Numbering<Machine> = Numbering.new(),
  rows: List<List<Branch>> = [unexplored_row(), unexplored_row()],
  waiting: Deque<Task> = Deque(),
  gaps: Set<Gap> = Set(),
  can_loop: Bool = false,
}

fn unexplored_branch(chance: Fraction) -> Branch {
  Branch { outcome: chain.unexplored, next: lost_state, chance }
}

fn unexplored_row() -> List<Branch> { [unexplored_branch(Fraction.one())] }

// Each state is followed once, however many paths and draws it turns up in.
fn Survey.explore(edit self, program: Program, draws: Int, limits: Limits) -> Chain {
  @waiting.push_back(Task { state: chain.start, machine: Machine(program), draws_before: 0 })
  var followed = 0
  while @waiting.pop_front() is some(task) and task.draws_before < draws {
    if followed == limits.states {
      @gaps.add(:too_many_states)
      break
    }

    followed += 1
    row = @row_for(program, task, limits)
    @rows[task.state] = row
  }

  Chain.of(@rows, @outcomes.count()) else panic("the chances of a draw don't add up to one")
}

fn Survey.row_for(edit self, program: Program, task: Task, limits: Limits) -> List<Branch> {
  found = draw.follow(program, task.machine, limits)
  if found.can_loop { @can_loop = true }

  var row = List<Branch>()
  for (ending, chance) in found.endings {
    row.push(match ending {
      :finished(reward, machine) => Branch {
        outcome: @outcomes.number(reward),
        next: @state_of(machine, task.draws_before + 1),
        chance,
      }
      :abandoned(gap) => {
        @gaps.add(gap)
        unexplored_branch(chance)
      }
    })
  }

  row.sort_by(branch => branch.next)
  row
}

fn Survey.state_of(edit self, machine: Machine, draws_before: Int) -> Size {
  key = machine.digest()
  if @states.get(key, machine) is some(state) { return state }
  state = @rows.size
  @states.put(key, machine, state)
  @rows.push(unexplored_row())
  @waiting.push_back(Task { state, machine, draws_before })
  state
}

pub type Guarantee =
  | by_draw(Int)
  | almost_surely_by_draw(Int)  // only a path that rerolls forever could avoid it
  | avoidable
  | unknown

pub fn Season.guarantee(self, of: Luck) -> Guarantee {
  // A path that never finishes a draw gets no reward at all.
  claim if result is :by_draw(number) { of.guaranteed_by == number and not @can_loop }

  // What's said of a reward is true of the paths, and "unknown" needs one that's unexplored.
  claim every prize: Prize {
    if of.has_true_guarantee(@transitions, prize, @draws)
        and of.has_true_dry_spells(@transitions, prize, @draws) {
      match result {
        :by_draw(number) | :almost_surely_by_draw(number) => not can_avoid(
          @transitions, prize, number,
        )
          and can_avoid(@transitions, prize, number - 1)
          and @can_loop == (result is :almost_surely_by_draw(_))
        :avoidable => any path: [Move] {
          @can_take(path) and path.size == @draws and avoids(path, prize) and is_explored(path)
        }
        :unknown => can_avoid(@transitions, prize, @draws) and not @unexplored.average.is_zero()
      }
    }
  }

  proof zero_means_never(@unexplored, chain.unexplored, self)
  match of.guaranteed_by {
    some(number) => if @can_loop { :almost_surely_by_draw(number) } else { :by_draw(number) }
    none => if of.dry_spell_found == @draws { :avoidable } else { :unknown }
  }
}
