# Helpers for the scripts that test speed. They compare processor times on one machine, so they don't
# depend on how fast it is.

# Runs the program three times on ZONES and FIXES, saves the report in OUT, and prints the least
# processor time, in milliseconds.
best_time() {
  (
    for _ in 1 2 3; do
      "$PROGRAM" --csv "$1" "$2" > "$3" || exit 1
      times
    done
  ) > times || exit 1

  # Every second line has the children's running totals, as in 0m1.25s 0m0.10s.
  awk -F '[ms ]+' 'NR % 2 == 0 {
    total = 1000 * (60 * ($1 + $3) + $2 + $4)
    if (NR == 2 || total - before < best) best = total - before
    before = total
  } END { printf "%d\n", best }' times
}

# Takes a name, its time, a factor, and the time to compare it with.
expect_within() {
  if [ "$2" -gt $(($3 * $4)) ]; then
    echo "$1 took $2 ms, which is over $3 times $4 ms"
    exit 1
  fi
}

export LC_ALL=C
