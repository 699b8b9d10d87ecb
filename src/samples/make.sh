#!/bin/sh
# make.sh PROGRAM FOLDER
#
# Writes the sample store that ../samples.tests opens. When the format of the files changes, add a
# folder with this, and leave the others as they are: ships still have stores like them.
set -eu
program=$1 folder=$2

# p2 and p4 start with the wrong names.
people() { seq -f 'p%g' "$1" | sed 's/^p\([24]\)$/q\1/' | tr '\n' ' '; }

notices() {
  for number in $(seq "$1" "$2"); do
    case $number in
      20 | 40 | 130) echo "alert all m$number" ;;
      *0) echo "send all m$number" ;;
      *) echo "send deck m$number" ;;
    esac
  done
}

"$program" "$folder" init --run-size 120

# This fills a run that has several buckets, and saves a checkpoint.
{
  echo "join all $(people 40)"
  echo "join deck $(people 30)"
  notices 1 60
  echo "confirm p3 20"
  echo "close 40"
  echo "leave all p40"
  echo "join all p40"
  echo "leave all p1"
  echo "join deck p31"
  notices 61 123
  echo "rename q2 p2"
  echo "mark p2 100"
  echo "threshold 5"
  notices 124 125
} | "$program" "$folder" batch > /dev/null

# These are only in the journal.
{
  notices 126 130
  echo "rename q4 p4"
  echo "confirm p4 40"
  echo "close 130"
} | "$program" "$folder" batch > /dev/null
