# What the scripts in test/ and slow/ share. Each runs the built program, $PROGRAM, in an empty folder.

# $1 says what's being checked, $2 is what was found, and $3 is what it has to be.
expect_equal() {
  [ "$2" = "$3" ] || { echo "$1: expected '$3', but got '$2'"; exit 1; }
}

# Runs a command, saves what it prints in the files out and err, and checks its exit code.
expect_exit() {
  expected_code=$1
  shift
  code=0
  "$@" > out 2> err || code=$?
  if [ "$code" != "$expected_code" ]; then
    echo "$*: expected exit code $expected_code, but got $code: $(cat err)"
    exit 1
  fi
}

# The file $1 has to contain $2.
expect_text() {
  grep -qF -- "$2" "$1" || { echo "expected '$2' in $1, but got: $(cat "$1")"; exit 1; }
}

# Runs the program with these arguments and `-o out`, once for each signal, which it gets when its save
# is under way. It has to stop within two seconds, and leave the old output and no other file.
expect_to_stop() {
  echo 'an old output' | tee out > err
  before=$(cat out; ls -A)
  for signal in 1 2 15; do
    # timeout passes the signal on, and follows it with SIGKILL.
    timeout --foreground -k 2 100 "$PROGRAM" "$@" -o out 2> err &
    until [ -e .out.*.saving~ ]; do kill -0 $!; sleep 0.02; done
    sleep 0.1
    kill -$signal $!
    code=0
    wait $! || code=$?
    if [ $code != $((128 + signal)) ] || [ "$(head -c 99 out; ls -A)" != "$before" ]; then
      echo "$*: after signal $signal, it ended with $code and left" $(ls -A)
      exit 1
    fi
  done
}
