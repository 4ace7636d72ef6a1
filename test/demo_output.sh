#!/bin/sh
# Runs the built demo with an output that fails, and with a reader that goes away.
set -e

work=$(mktemp -d)
trap 'rm -r "$work"' EXIT
demo="$work/demo"
stet build demo/main.stet -o "$demo" > "$work/build.log"

zeros() { tr '\0' 0 < /dev/zero; }

# Every write to /dev/full fails for lack of space. A demo that had to be stopped gives 124.
stops_on_full_disk() {
  status=0
  timeout 10 "$demo" "$@" 0123456789 > /dev/full 2> "$work/error" || status=$?
  test "$status" = 1 || { echo "with a full disk, demo $* gave $status"; exit 1; }
  grep -qF "couldn't write" "$work/error"
}

stops_on_full_disk < /dev/zero
zeros | stops_on_full_disk --decode
printf hello | stops_on_full_disk
printf 0448378203247 | stops_on_full_disk --decode

# It doesn't need a second write to notice: here only separators follow the first block.
{ zeros | head -c 17; yes ''; } | stops_on_full_disk --decode

# A reader that closes its pipe early ends it quietly, as it does any other command.
ends_quietly() {
  { timeout 10 "$demo" "$@" 0123456789 2> "$work/error" || echo $? > "$work/status"; } | head -c 1 > /dev/null
  test "$(cat "$work/status")" = 141
  test ! -s "$work/error"
  rm "$work/status"
}

ends_quietly < /dev/zero
zeros | ends_quietly --decode
