# Builds the benchmark, for the scripts in test/ and slow/, which source this file.

work=$(mktemp -d)
trap 'rm -rf "$work"' EXIT
stet build bench/main.stet -o "$work/bench"

# Runs it with these arguments, and sets `answer`, `ms` and `mb`. With --outline, it also sets
# `ms_with_outlines`. The time is the processor's, so it matters little what else is running.
run() {
  echo "$*"
  timeout 300 "$work/bench" "$@" > "$work/printed"
  cat "$work/printed"
  {
    read -r answer
    read -r ms _ mb _
    ms_with_outlines=
    if read -r _; then read -r ms_with_outlines _; fi
  } < "$work/printed"
}

# A sparse network's loops and voids take at most three times as long as its edges alone. This
# leaves the `answer` that has them.
check_network() {
  run "$@" --max-scale 1 --max-simplices 1000000 --max-dimension 1
  edges_ms=$ms
  run "$@" --max-scale 1 --max-simplices 1000000
  test "$ms" -le $((3 * edges_ms))
}
