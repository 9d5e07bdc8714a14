# Defines `longest SPEAKERS`, which prints a receiver with that many speakers at the antenna's rate,
# and a meter that makes its period as long as `fit` allows.
longest() {
  echo 'aerial = antenna'
  echo 'fork = split'
  echo "meter = block in=$((99999999 / ($1 + 2)))"
  echo 'aerial -> fork -> meter'
  for n in $(seq "$1"); do
    echo "out$n = speaker rate=192000"
    echo "fork -> out$n"
  done
}
