#!/bin/bash
# Drives the built program through real pipes, and checks that it answers before its input ends.
set -eu

# Sends the first argument, and waits for the second to come out.
exchange() {
  printf "$1" >&3
  IFS= read -r -t 20 -N "${#2}" -u 4 got
  [ "$got" = "$2" ] || { echo "expected '$2', but got '$got'"; exit 1; }
}

mkfifo input output
for scope in '' --basic; do
  "$PROGRAM" $scope <(echo A=hunter2) --counts counts < input > output &
  masker=$!
  exec 3> input 4< output

  exchange 'password: hun' 'password: '
  exchange '\033[1mter\n2' $'***\033[1m'
  exchange ', hunt' ', '
  exec 3>&-
  [ "$(cat <&4)" = hunt ]
  wait "$masker"
  [ "$(cat counts)" = "A 1" ]
  rm counts

  # Counts that can't be written are a failure, even on standard error.
  status=0
  echo hunter2 | "$PROGRAM" $scope <(echo A=hunter2) > log 2>&- || status=$?
  [ "$status" = 3 ]
  [ "$(cat log)" = '***' ]
done

# A warning that can't be written is no failure.
echo hunter2 | "$PROGRAM" <(printf 'A=hunter2\nB=%08193d' 1) --counts counts > log 2> /dev/full
[ "$(cat log)" = '***' ]
