# The checks that the scripts share. This file has no #!, so it isn't run as a test.

# Runs a command, saves what it prints in the files out and err, and checks its exit code.
expect_exit() {
  expected_code=$1
  shift
  code=0
  "$@" > out 2> err || code=$?
  if [ "$code" != "$expected_code" ]; then
    echo "$*: expected exit code $expected_code, but got $code: $(cat err)"
    exit 1
  fi
}

# Checks that the file $1 has the text $2.
expect_text() {
  grep -qF -- "$2" "$1" || { echo "expected '$2' in $1, which ends: $(tail -n 30 "$1")"; exit 1; }
}

# The same, for a whole line.
expect_line() {
  grep -qxF -- "$2" "$1" || { echo "expected '$2' in $1, which ends: $(tail -n 30 "$1")"; exit 1; }
}

# Runs the program with the arguments after $1, and checks that it prints only the message $1.
expect_refusal() {
  message=$1
  shift
  expect_exit 1 "$PROGRAM" "$@"
  echo "whocaused: $message" | diff - err
  [ ! -s out ] || { echo "$*: expected no output, but got: $(head -n 5 out)"; exit 1; }
}
