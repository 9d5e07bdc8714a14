# The checks that the scripts in test/ share. Each script sets $time_limit, in seconds. That's several
# times what its runs take, so it only catches a change that makes one far slower.

fail() {
  echo "$*"
  exit 1
}

# `expect_exit CODE ARGUMENT...` runs the built program, $PROGRAM, and saves what it prints in the
# files out and err. A run that passes the time limit has the exit code 124.
expect_exit() {
  expected_code=$1 code=0
  shift
  timeout "$time_limit" "$PROGRAM" "$@" > out 2> err || code=$?
  [ $code = "$expected_code" ] || fail "$*: expected exit code $expected_code, but got $code: $(cat err)"
}

# `expect_text FILE TEXT`
expect_text() {
  grep -qF -- "$2" "$1" || fail "expected '$2' in $1, but got: $(head -c 10000 "$1")"
}

# `expect_refusal TEXT ARGUMENT...` expects no report, and a message with that text.
expect_refusal() {
  reason=$1
  shift
  expect_exit 1 "$@"
  [ ! -s out ] || fail "$*: printed a report"
  expect_text err "$reason"
}

# `expect_checksum CHECKSUM FILE...` checks those files, one after another.
expect_checksum() {
  expected_sum=$1
  shift
  [ "$(cat "$@" | cksum | cut -d ' ' -f 1)" = "$expected_sum" ] || fail "$* changed"
}

# `expect_match GRAPH SAMPLES` plays a graph beside the naive run, first as its plan is printed and
# then widened. The two have to print the same in out, and save the same in audio.wav.
expect_match() {
  expect_exit 0 run "$1" --samples "$2" --check --as-printed --out printed.wav
  mv out printed
  expect_exit 0 run "$1" --samples "$2" --check --out audio.wav
  expect_text out "Every sample matches the naive run's."
  cmp printed out
  cmp printed.wav audio.wav
}
