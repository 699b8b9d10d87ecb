#!/bin/sh
# make.sh PROGRAM FOLDER
#
# Writes the sample store that ../samples.tests opens. When the format of the files changes, add a
# folder with this, and leave the others as they are: ships still have stores like them.
set -eu
program=$1 folder=$2

people() { seq -f 'p%g' "$1" | tr '\n' ' '; }

notices() {
  for number in $(seq "$1" "$2"); do
    if [ $((number % 10)) = 0 ]; then echo "send all m$number"; else echo "send deck m$number"; fi
  done
}

"$program" "$folder" init --run-size 120

# This fills a run that has several buckets, and saves a checkpoint.
{
  echo "join all $(people 40)"
  echo "join deck $(people 30)"
  notices 1 60
  echo "leave all p1"
  echo "join deck p31"
  notices 61 123
  echo "mark p2 100"
  echo "threshold 5"
  notices 124 125
} | "$program" "$folder" batch > /dev/null

# These are only in the journal.
notices 126 130 | "$program" "$folder" batch > /dev/null
