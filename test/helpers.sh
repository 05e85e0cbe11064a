# What the shell scripts here share. It has no #! line, so it isn't run as a test.
set -eu
example="$(dirname "$0")/../example"

wait_for_text() {
  for _ in $(seq 300); do
    if grep -qsF -- "$2" "$1"; then return 0; fi
    sleep 0.1
  done
  echo "'$2' never appeared in $1"
  exit 1
}
