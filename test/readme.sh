#!/bin/sh
# Checks that README.md's first example runs as shown, on the built program, $PROGRAM.
set -eu

top=$(dirname "$0")/..
"$PROGRAM" "$top/example/first.txt" > report

for shown in "$top/example/first.txt" report; do
  block=$(sed 's/^./    &/' "$shown")
  case $(cat "$top/README.md") in
    *"$block"*) ;;
    *) echo "README.md should show:"; echo "$block"; exit 1 ;;
  esac
done
