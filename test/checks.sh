# Helpers for the scripts in this folder.

fail() {
  echo "$*"
  exit 1
}

# Runs a command, saves what it prints in the files out and err, and checks its exit code.
expect_exit() {
  wanted=$1
  shift
  code=0
  "$@" > out 2> err || code=$?
  [ "$code" = "$wanted" ] || fail "$*: expected exit code $wanted, but got $code: $(cat err)"
}

expect_file() {
  [ "$(cat "$1")" = "$2" ] || fail "expected '$2' in $1, but got '$(cat "$1")'"
}
