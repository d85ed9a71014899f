#!/bin/sh
# Runs --live on a real terminal, with each kind of input that isn't that terminal.
set -eu

if ! script --version 2> /dev/null | grep -q util-linux; then
  echo "it needs util-linux's script to make a terminal" > "$SKIP_FILE"
  exit 0
fi

echo 'current 0x2004 i16 1000' > list

# Takes the exit code, some text that the terminal has to show, and a shell command.
expect_on_terminal() {
  code=0
  SHELL=/bin/sh script -qec "$3" /dev/null < /dev/null > shown || code=$?
  if [ "$code" != "$1" ] || ! grep -qF -- "$2" shown; then
    echo "$3: expected exit code $1 and '$2', but got $code: $(cat shown)"
    exit 1
  fi
}

needs_keys='scope: --live needs a terminal for its keys'
expect_on_terminal 2 "$needs_keys" '"$PROGRAM" plot list --live < /dev/null'
expect_on_terminal 2 "$needs_keys" '"$PROGRAM" plot list --live < list'
expect_on_terminal 2 "$needs_keys" 'echo | "$PROGRAM" plot list --live'

expect_on_terminal 0 'achieved Hz' 'cat list | "$PROGRAM" plot - --live --for 100ms'
expect_on_terminal 0 'achieved Hz' '"$PROGRAM" plot - --live --for 100ms < list'

expect_on_terminal 0 'triggered at ' '"$PROGRAM" plot - --live --trigger "current<-1000" < list'
