# Helpers for the scripts in this folder.

fail() {
  echo "$*"
  exit 1
}

# Runs a command, saves what it prints in the files out and err, and checks its exit code.
expect_exit() {
  wanted=$1
  shift
  code=0
  "$@" > out 2> err || code=$?
  [ "$code" = "$wanted" ] || fail "$*: expected exit code $wanted, but got $code: $(cat err)"
}

expect_file() {
  [ "$(cat "$1")" = "$2" ] || fail "expected '$2' in $1, but got '$(cat "$1")'"
}

# Waits up to 30 seconds for a command to succeed.
await() {
  for _ in $(seq 1500); do
    if "$@"; then return; fi
    sleep 0.02
  done
  fail "gave up waiting for: $*"
}

has_child() { grep -qs "^PPid:.$1\$" /proc/[0-9]*/status; }

# The default folder for the locks and logs of the working folder.
state_folder() { "$PROGRAM" status 2>&1 > /dev/null | sed -n 's/^onebuild: locks and logs are in //p'; }
remove_state() { rm -r "$(state_folder)"; }

# The launchers and runners that were given this folder of locks, by its absolute path.
processes_of() { echo "--dir=$1" | grep -lsFf - /proc/[0-9]*/cmdline | cut -d / -f 3; }

# Kills them, and any runner that a launcher starts meanwhile.
stop_processes_of() {
  for _ in 1 2; do kill -9 $(processes_of "$1") 2> /dev/null || true; done
}
