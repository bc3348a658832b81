#!/bin/sh
# On a real disk, links into a missing folder are refused, and nothing is made.
set -eu
mkdir home
cd home
ln -s drive/log link
ln -s link second
ln -s "$PWD/drive/log" absolute
before=$(ls -A)
for name in drive/log link second absolute; do
  status=0
  message=$("$PROGRAM" --logbook "$name" 2>&1) || status=$?
  case "$status $message" in
    "1 "*"its folder is missing"*) ;;
    *) echo "$name: $status $message"; exit 1 ;;
  esac
done
test "$(ls -A)" = "$before"
