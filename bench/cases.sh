# Builds bench/cases.stet, for the scripts that source this file.

work=$(mktemp -d)
trap 'rm -rf "$work"' EXIT
stet build bench/cases.stet -o "$work/cases"

# Runs it with these arguments, and sets `answer`, `ms` and `mb`. The time is the processor's, so
# it matters little what else is running.
run() {
  echo "$*"
  timeout 300 "$work/cases" "$@" > "$work/printed"
  cat "$work/printed"
  { read -r answer; read -r ms _ mb _; } < "$work/printed"
}
