# Helpers for the scripts in this folder. Each script starts in an empty folder, where this puts the
# two commands that most of them build with: linger and print_list.

top=$PWD

# linger goes on from `hold` until `let_go`, for a minute at most. To add no process, source it.
cat > linger <<END
for _ in \$(seq 3000); do [ -e "$top/hold" ] || break; sleep 0.02; done
END

hold() { touch "$top/hold"; }
let_go() { rm -f "$top/hold"; }

# However a script ends, it lets go, and then runs the last command that it gave this.
at_exit() { trap "let_go; $1" EXIT; }
at_exit :

# print_list prints its names on one line, or else "everything". It fails if there's a file called bad.
cat > print_list <<'END'
if [ -n "$ONEBUILD_CHANGED" ]; then echo $(cat "$ONEBUILD_CHANGED"); else echo everything; fi
[ ! -e bad ] || exit 3
END

# The folder of locks that the helpers below use. If a script sets none, they use the default.
locks=

# Asks for a build, and gives up after 20 seconds.
run() { timeout 20 "$PROGRAM" ${locks:+"--dir=$locks"} run "$@"; }

# `start NAME ARGUMENTS` asks for one in the background, and saves what the caller sees in NAME.out
# and NAME.err. It sets $! to the launcher, and adds that to $callers.
callers=
start() {
  saved_as=$1
  shift
  "$PROGRAM" ${locks:+"--dir=$locks"} run "$@" > "$saved_as.out" 2> "$saved_as.err" &
  callers="$callers $!"
}

# Does the same, and returns once the request is in the queue or has its build.
queue() {
  rm -f "$1.err"
  start "$@"
  await test -s "$1.err"
}

expect_callers_succeed() {
  for caller in $callers; do wait "$caller" || fail "a caller got $?"; done
  callers=
}

# The lines that status prints, without their times.
status() { "$PROGRAM" ${locks:+"--dir=$locks"} status 2> /dev/null | sed 's/  [^ ]*  / /'; }

lines() { printf '%s\n' "$@"; }

fail() {
  echo "$*"
  exit 1
}

# A loop can report each case that fails, and go on.
failures=0
report() {
  echo "$*"
  failures=$((failures + 1))
}

expect_none_reported() { [ $failures = 0 ] || fail "$failures of the cases failed"; }

# Runs a command, saves what it prints in the files out and err, and checks its exit code.
expect_exit() {
  wanted=$1
  shift
  code=0
  "$@" > out 2> err || code=$?
  [ "$code" = "$wanted" ] || fail "$*: expected exit code $wanted, but got $code: $(cat err)"
}

expect_file() {
  [ "$(cat "$1")" = "$2" ] || fail "expected '$2' in $1, but got '$(cat "$1")'"
}

expect_status() { [ "$(status)" = "$(lines "$@")" ] || fail "expected '$*', but got '$(status)'"; }

# Checks a journal in which each build writes begin and then end. Takes the file and their number.
expect_builds() { expect_file "$1" "$(for _ in $(seq "$2"); do lines begin end; done)"; }

# Waits up to 30 seconds for a command to succeed.
await() {
  for _ in $(seq 1500); do
    if "$@"; then return; fi
    sleep 0.02
  done
  fail "gave up waiting for: $*"
}

children_of() { grep -ls "^PPid:.$1\$" /proc/[0-9]*/status | cut -d / -f 3; }
has_child() { [ -n "$(children_of "$1")" ]; }

# Whether this file system can tell a new folder from a removed one.
has_creation_times() { [ "$(stat -f -c %T .)" != overlayfs ] && [ "$(stat -c %W .)" != 0 ]; }

# The default folder for the locks and logs of the working folder.
state_folder() { "$PROGRAM" status 2>&1 > /dev/null | sed -n 's/^onebuild: locks and logs are in //p'; }
remove_state() { rm -r "$(state_folder)"; }

# The launchers and runners that were given $locks, which has to be an absolute path.
launchers_and_runners() { echo "--dir=$locks" | grep -lsFf - /proc/[0-9]*/cmdline | cut -d / -f 3; }

# Kills them, and any runner that a launcher starts meanwhile.
stop_launchers_and_runners() {
  for _ in 1 2; do kill -9 $(launchers_and_runners) 2> /dev/null || true; done
}
