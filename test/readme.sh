#!/bin/sh
# Runs the commands in README.md's console blocks, and checks that they print what it shows.
. "$(dirname "$0")/helpers.sh"

ln -s "$project/examples" examples
awk '/^```/ { is_inside = $0 == "```console"; next } is_inside' "$project/README.md" > shown
grep -q '^\$ ' shown

sed -n 's/^\$ //p' shown | while read -r command; do
  echo "\$ $command"
  run sh -c "$(echo "$command" | sed 's|^tmp/main|"$PROGRAM"|')"
  cat out err | tr -d '\f'
done > printed
diff shown printed
