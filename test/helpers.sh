# Helpers for the scripts in this folder. Each script starts in an empty folder, where this puts the
# two commands that most of them build with: linger and print_list.

top=$PWD

# linger goes on from `hold` until `let_go`, for a minute at most. To add no process, source it.
cat > linger <<END
for _ in \$(seq 3000); do [ -e "$top/hold" ] || break; sleep 0.02; done
END

hold() { touch "$top/hold"; }
let_go() { rm -f "$top/hold"; }

# However a script ends, it lets go, and then runs the last command that it gave this.
at_exit() { trap "let_go; $1" EXIT; }
at_exit :

# print_list prints its names on one line, or else "everything". It fails if there's a file called bad.
cat > print_list <<'END'
if [ -n "$ONEBUILD_CHANGED" ]; then echo $(cat "$ONEBUILD_CHANGED"); else echo everything; fi
[ ! -e bad ] || exit 3
END

fail() {
  echo "$*"
  exit 1
}

# Runs a command, saves what it prints in the files out and err, and checks its exit code.
expect_exit() {
  wanted=$1
  shift
  code=0
  "$@" > out 2> err || code=$?
  [ "$code" = "$wanted" ] || fail "$*: expected exit code $wanted, but got $code: $(cat err)"
}

expect_file() {
  [ "$(cat "$1")" = "$2" ] || fail "expected '$2' in $1, but got '$(cat "$1")'"
}

# Waits up to 30 seconds for a command to succeed.
await() {
  for _ in $(seq 1500); do
    if "$@"; then return; fi
    sleep 0.02
  done
  fail "gave up waiting for: $*"
}

has_child() { grep -qs "^PPid:.$1\$" /proc/[0-9]*/status; }

# The default folder for the locks and logs of the working folder.
state_folder() { "$PROGRAM" status 2>&1 > /dev/null | sed -n 's/^onebuild: locks and logs are in //p'; }
remove_state() { rm -r "$(state_folder)"; }

# The launchers and runners that were given this folder of locks, by its absolute path.
processes_of() { echo "--dir=$1" | grep -lsFf - /proc/[0-9]*/cmdline | cut -d / -f 3; }

# Kills them, and any runner that a launcher starts meanwhile.
stop_processes_of() {
  for _ in 1 2; do kill -9 $(processes_of "$1") 2> /dev/null || true; done
}
