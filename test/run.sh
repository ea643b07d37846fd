#!/bin/sh
# Tests the built program, $PROGRAM, on the example and at full size. It runs in an empty folder.
set -eu
examples=$(dirname "$0")/../examples

# Runs a command, saves what it prints in the files out and err, and checks its exit code.
expect_exit() {
  expected_code=$1
  shift
  code=0
  "$@" > out 2> err || code=$?
  if [ "$code" != "$expected_code" ]; then
    echo "$*: expected exit code $expected_code, but got $code: $(cat err)"
    exit 1
  fi
}

expect_line() {
  grep -qE -- "$2" "$1" || { echo "expected '$2' in $1, but got: $(head -20 "$1")"; exit 1; }
}

# Two counters, with some 900 states between them.
cp "$examples/banner.py" "$examples/advertised.csv" .
expect_exit 1 "$PROGRAM" banner.py advertised.csv --draws 1000
expect_line out '^legendary +0.6% .* 100% +89  by draw 90$'
expect_line out "^WRONG +epic: it's advertised within 10 draws, and a player can go 1000 without it$"

# What the example does keep is "epic or better within 10".
cp "$examples/groups.csv" "$examples/tiers.csv" .
expect_exit 0 "$PROGRAM" banner.py tiers.csv --groups groups.csv --draws 180
expect_line out '^epic or better +5.7% +~13.7089% +100% +9  by draw 10$'

# Whole weights that follow both counters, so that nearly every state has its own total.
cat > rising.py <<'END'
import random
since_legendary = 0
since_epic = 0
def drop():
    global since_legendary, since_epic
    weights = [60 + 7 * since_legendary, 510 + 100 * since_epic, 9430]
    reward = random.choices(["legendary", "epic", "common"], weights)[0]
    if since_legendary == 89:
        reward = "legendary"
    elif since_epic == 9 and reward == "common":
        reward = "epic"
    since_legendary = 0 if reward == "legendary" else since_legendary + 1
    since_epic = since_epic + 1 if reward == "common" else 0
    return reward
END
expect_exit 0 timeout 10 "$PROGRAM" rising.py --draws 180
expect_line out '^legendary +0.6% +~2.2462% +100% +89  by draw 90$'
expect_line out '^epic +5.1% +~12.5527% '
expect_line out '^common +94.3% +~85.2011% '

# A thousand rewards.
cat > pool.py <<'END'
import random
ITEMS = list(range(1000))
def drop(misses):
    if misses == 89 or random.randint(1, 1_000_000) <= 6000:
        return "gem", 0
    return random.choice(ITEMS), misses + 1
END
expect_exit 0 "$PROGRAM" pool.py
expect_line out '^999 +0.0994% .* 100  no$'
expect_line out '^\(unexplored\) +0% +0%$'

# The same, with many groups that each hold a scattered half of them, and a deep nest of others.
awk 'BEGIN {
  print "group,member"
  for (group = 0; group < 300; group++) for (item = group % 2; item < 1000; item += 2) print "g" group "," item
}' > halves.csv
printf 'reward,chance,of\ng0,49.7%%,\ng1,49.7%%,\ngem,0.6%%,\n2,1/500,g298\n' > shares.csv
expect_exit 0 timeout 30 "$PROGRAM" pool.py shares.csv --groups halves.csv
expect_line out '^g299 +49.7% .* 100  no$'

awk 'BEGIN {
  print "group,member"
  for (depth = 0; depth < 20000; depth++) print "g" depth ",g" depth + 1 "\ng" depth ",g" depth + 2
  print "g20000,gem\ng20001,gem"
}' > nest.csv
echo 'def drop(): return "gem"' > gem.py
expect_exit 0 timeout 30 "$PROGRAM" gem.py --groups nest.csv
expect_line out '^g0 +100% .* by draw 1$'
echo 'g20001,g0' >> nest.csv
expect_exit 2 timeout 30 "$PROGRAM" gem.py --groups nest.csv
expect_line err '^odds: nest.csv:40004: g20001 contains itself$'

# A bag with an entry for each hundredth of a percent.
cat > bag.py <<'END'
import random
BAG = ["common"] * 9430 + ["epic"] * 510 + ["legendary"] * 60
def drop(misses):
    reward = "legendary" if misses == 89 else random.choice(BAG)
    return reward, 0 if reward == "legendary" else misses + 1
END
expect_exit 0 timeout 60 "$PROGRAM" bag.py
expect_line out '^legendary +0.6% .* 100% +89  by draw 90$'
expect_line out '^epic +5.1% '

# A larger bag, which a comprehension fills.
cat > filled.py <<'END'
import random
WEIGHTS = {"common": 94_300, "epic": 5_100, "legendary": 600}
BAG = [name for name, weight in WEIGHTS.items() for _ in range(weight)]
def drop():
    return random.choice(BAG)
END
expect_exit 0 timeout 10 "$PROGRAM" filled.py
expect_line out '^legendary +0.6% +0.6% '

# A loop that never ends, at the default limits.
printf 'def drop():\n    n = 0\n    while True:\n        n += 1\n' > spin.py
expect_exit 0 "$PROGRAM" spin.py
expect_line out '^\(unexplored\) +100% +100%$'

# The game's code is never run.
printf 'open("marker", "w")\ndef drop(): pass\n' > writer.py
expect_exit 2 "$PROGRAM" writer.py
expect_line err '^odds: writer.py:1: can.t follow `open`$'
test ! -e marker
