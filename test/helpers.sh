# What run.sh and large.sh share. It has no #! line, so it isn't run as a test itself.

# Says what was wrong, and ends the script.
fail() {
  echo "$1"
  exit 1
}

# Runs a command, saves what it prints in the files out and err, and checks its exit code.
expect_exit() {
  expected_code=$1
  shift
  code=0
  "$@" > out 2> err || code=$?
  [ "$code" = "$expected_code" ] ||
    fail "$*: expected exit code $expected_code, but got $code: $(cat err)"
}

# Checks that a file has this text somewhere in it.
expect_text() {
  grep -qF -- "$2" "$1" || fail "expected '$2' in $1, but it begins: $(head -n 20 "$1")"
}
