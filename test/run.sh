#!/bin/sh
# Tries the built program, $PROGRAM, on a real disk. It runs in an empty folder.
set -eu

crew() { "$PROGRAM" ship "$@"; }

expect() {
  [ "$1" = "$2" ] || { echo "expected '$2', but got '$1'"; exit 1; }
}

exit_code() { "$@" > /dev/null 2>&1 && echo 0 || echo $?; }

crew init --threshold 2
expect "$(crew join deck ann bo cy)" "deck: 3 members, by log"
expect "$(crew send deck 'Drill at ten')" "sent 1"
expect "$(exit_code crew send galley 'Drill at ten')" 1
expect "$(exit_code crew send deck "$(printf 'not UTF-8: \377')")" 2

# A write that fails doesn't stop an older head from being noticed.
cp ship/head older-head
expect "$(crew send deck 'Fresh linen')" "sent 2"
expect "$(ulimit -f 1; exit_code crew send deck "$(printf '%05000d' 0)")" 3
cp older-head ship/head
expect "$(exit_code crew inbox ann)" 3
expect "$(crew rebuild)" "indexed 2 messages"
