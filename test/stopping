# A helper for the scripts here.

# Runs the program with these arguments and `-o out`, once for each signal, which it gets when its save
# is under way. It has to stop within two seconds, and leave the old output and no other file.
expect_to_stop() {
  echo 'an old output' | tee out > err
  before=$(cat out; ls -A)
  for signal in 1 2 15; do
    # timeout passes the signal on, and follows it with SIGKILL.
    timeout --foreground -k 2 100 "$PROGRAM" "$@" -o out 2> err &
    until [ -e .out.*.saving~ ]; do kill -0 $!; sleep 0.02; done
    sleep 0.1
    kill -$signal $!
    code=0
    wait $! || code=$?
    if [ $code != $((128 + signal)) ] || [ "$(head -c 99 out; ls -A)" != "$before" ]; then
      echo "$*: after signal $signal, it ended with $code and left" $(ls -A)
      exit 1
    fi
  done
}
