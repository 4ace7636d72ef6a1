#!/bin/sh
# Runs the built demo on a large stream, and compares it with the system's own codecs.
set -e

work=$(mktemp -d)
trap 'rm -r "$work"' EXIT
demo="$work/demo"
stet build demo/main.stet -o "$demo" > "$work/build.log"

# 20 MB, with leading zeros and a short ending.
{ head -c 100 /dev/zero; seq 3000000 | gzip -1; seq 2000000; } | head -c 20000003 > "$work/input"

round_trip() {
  "$demo" "$@" < "$work/input" > "$work/text"
  "$demo" --decode "$@" < "$work/text" | cmp - "$work/input"
}

round_trip 0123456789
round_trip --block 100 --wrap 70 0123456789
round_trip --sortable 'z€é😀a'
round_trip --check 14 --wrap 70 0123456789

round_trip --wrap 76 ABCDEFGHIJKLMNOPQRSTUVWXYZabcdefghijklmnopqrstuvwxyz0123456789+/
base64 < "$work/input" | tr -d = | cmp - "$work/text"

round_trip --wrap 76 ABCDEFGHIJKLMNOPQRSTUVWXYZ234567
base32 < "$work/input" | tr -d = | cmp - "$work/text"

# Runs the demo on standard input with the remaining arguments. It has to exit with the given code,
# and say just the given line on standard error.
fails() {
  code=$1 message=$2
  shift 2
  status=0
  timeout 10 "$demo" "$@" > "$work/output" 2> "$work/error" || status=$?
  if [ "$status" != "$code" ] || [ "$(cat "$work/error")" != "$message" ]; then
    echo "demo $* should exit with $code and say: $message"
    echo "It exited with $status and said: $(cat "$work/error")"
    exit 1
  fi
}

# The same, and it has to fail before it writes anything.
refuses() {
  fails "$@"
  test ! -s "$work/output" || { echo "demo wrote something before it said: $2"; exit 1; }
}

# A bad character at the very end is found, and located.
size=$(wc -c < "$work/text")
printf '!' >> "$work/text"
fails 1 "error: '!' (U+0021) at byte $size isn't in the alphabet" \
  --decode ABCDEFGHIJKLMNOPQRSTUVWXYZ234567 < "$work/text"

# A huge limit is refused.
printf hello | refuses 1 \
  "error: a block limit of 1000000 bytes is too large: this alphabet allows at most 10000" \
  --block 1000000 0123456789

# A check ends the text, and a wrong digit is refused.
mismatch="doesn't match: the mistake may be anywhere in the text"
test "$(printf hello | "$demo" --check 2 0123456789)" = 044837820324780
printf 044839820324780 | fails 1 "error: the check at byte 13 $mismatch" --decode --check 2 0123456789

# A wrong digit near the start of a long text is found only at the end.
"$demo" --check 12 0123456789abcdef < "$work/input" | sed 's/^0/1/' > "$work/text"
fails 1 "error: the check at byte $(($(wc -c < "$work/input") * 2)) $mismatch" \
  --decode --check 12 0123456789abcdef < "$work/text"

# A check that's too short or too long is refused.
for count in 1 9223372036854775807; do
  printf hello | refuses 1 \
    "error: the number of check symbols can't be $count: this alphabet allows from 2 to 14" \
    --check $count 0123456789
done

# A number below 1 is a wrong command line, even if the alphabet is wrong too.
for option in --block --wrap --check; do
  printf hello | refuses 2 "demo: $option must be at least 1 (see --help)" $option 0 001
done

# A code in the other case is read only if that's asked for.
crockford=0123456789ABCDEFGHJKMNPQRSTVWXYZ
printf d1jprv3fh1 | "$demo" --decode --ignore-case --check 2 $crockford > "$work/text"
printf hello | cmp - "$work/text"
printf d1jprv3fh1 | fails 1 "error: 'd' (U+0064) at byte 0 isn't in the alphabet" \
  --decode --check 2 $crockford

# The option changes no encoded text, and a long stream may mix the cases.
"$demo" --check 4 --wrap 76 $crockford < "$work/input" > "$work/text"
"$demo" --ignore-case --check 4 --wrap 76 $crockford < "$work/input" | cmp - "$work/text"
tr A-M a-m < "$work/text" | "$demo" --decode --ignore-case --check 4 $crockford | cmp - "$work/input"

# An alphabet that has a letter in both cases is refused.
printf hello | refuses 1 "error: case can't be ignored: the alphabet has 'a' (U+0061) in both cases" \
  --ignore-case 01aA

# An alphabet that isn't UTF-8 is refused. This one ends with the lone byte c9.
printf '\257' | refuses 1 "error: the alphabet isn't UTF-8" "$(printf '0123456789ABCDE\311')"

# U+10FEC9, which stands for that byte in a program's arguments, is a symbol like any other.
private=$(printf '\364\217\273\211')
printf '\257' > "$work/byte"
"$demo" "0123456789ABCDE$private" < "$work/byte" > "$work/text"
printf 'A%s\n' "$private" | cmp - "$work/text"
"$demo" --decode "0123456789ABCDE$private" < "$work/text" | cmp - "$work/byte"

# An alphabet that begins with a dash follows `--`. A text ends with a newline, even if it's empty,
# and decoding skips CR and LF.
printf A | "$demo" -- -+ > "$work/text"
printf '%s\n' -+-----+ | cmp - "$work/text"
printf '%s\r\n' -+--- --+ | "$demo" --decode -- -+ > "$work/text"
printf A | cmp - "$work/text"
"$demo" 01 < /dev/null > "$work/text"
echo | cmp - "$work/text"
