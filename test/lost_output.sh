#!/bin/sh
# A full disk mustn't look like success, nor like a run that only refused some pits.
set -eu

if [ ! -w /dev/full ]; then
  echo "there's no /dev/full" > "$SKIP_FILE"
  exit 0
fi

for rows in 'a,0,10,4\n' 'a,0,10,4\nb,0,10,4\nb,5,15,4\n'; do
  code=0
  printf "pit,top,bottom,clay\n$rows" | "$PROGRAM" - > /dev/full 2> err || code=$?
  test "$code" -eq 3
  grep -q 'the output is incomplete' err
done
