// What the tests that start from a game's source share.
import ./compiler
import ./program { Program }
import ./repeats
import ./syntax { Python }

// The game's function is `drop`.
pub fn compiled(source: Str, most_draws: Int = repeats.countless) -> Program {
  compiler.compile(Python.parse(source), "drop", most_draws)
}

// A gem comes one time in four, and always by the third draw.
pub const gem_or_coal = """
  import random

  def drop(misses):
      if misses == 2 or random.randint(1, 4) == 1:
          return "gem", 0
      return "coal", misses + 1
  """
