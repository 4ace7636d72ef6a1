#!/bin/sh
# Runs the built demo on a large stream, and compares it with the system's own codecs.
set -e

work=$(mktemp -d)
trap 'rm -r "$work"' EXIT
demo="$work/demo"
stet build demo/main.stet -o "$demo" > "$work/build.log"

# 20 MB, with leading zeros and a short ending.
{ head -c 100 /dev/zero; seq 3000000 | gzip -1; seq 2000000; } | head -c 20000003 > "$work/input"

round_trip() {
  "$demo" "$@" < "$work/input" > "$work/text"
  "$demo" --decode "$@" < "$work/text" | cmp - "$work/input"
}

round_trip 0123456789
round_trip --block 100 --wrap 70 0123456789
round_trip --sortable 'z€é😀a'
round_trip --check 14 --wrap 70 0123456789

round_trip --wrap 76 ABCDEFGHIJKLMNOPQRSTUVWXYZabcdefghijklmnopqrstuvwxyz0123456789+/
base64 < "$work/input" | tr -d = | cmp - "$work/text"

round_trip --wrap 76 ABCDEFGHIJKLMNOPQRSTUVWXYZ234567
base32 < "$work/input" | tr -d = | cmp - "$work/text"

# A bad character at the very end is found, and located.
size=$(wc -c < "$work/text")
printf '!' >> "$work/text"
status=0
"$demo" --decode ABCDEFGHIJKLMNOPQRSTUVWXYZ234567 < "$work/text" > /dev/null 2> "$work/error" || status=$?
test "$status" = 1
grep -qF "'!' (U+0021) at byte $size isn't in the alphabet" "$work/error"

# A huge limit is refused before anything is written.
status=0
printf hello | timeout 10 "$demo" --block 1000000 0123456789 > "$work/text" 2> "$work/error" || status=$?
test "$status" = 1
test ! -s "$work/text"
grep -q "a block limit of 1000000 bytes is too large: this alphabet allows at most 10000\b" "$work/error"

# A check ends the text, and a wrong digit is refused.
test "$(printf hello | "$demo" --check 2 0123456789)" = 044837820324780
status=0
printf 044839820324780 | "$demo" --decode --check 2 0123456789 > /dev/null 2> "$work/error" || status=$?
test "$status" = 1
grep -qF "the check at byte 13 doesn't match: the mistake may be anywhere in the text" "$work/error"

# So is one near the start of a long text, where it's found only at the end.
"$demo" --check 12 0123456789abcdef < "$work/input" > "$work/text"
status=0
sed 's/^0/1/' "$work/text" | "$demo" --decode --check 12 0123456789abcdef > /dev/null 2> "$work/error" || status=$?
test "$status" = 1
grep -qF "the check at byte $(($(wc -c < "$work/input") * 2)) doesn't match" "$work/error"

# A huge check is refused before anything is written.
status=0
printf hello | timeout 10 "$demo" --check 9223372036854775807 0123456789 > "$work/text" 2> "$work/error" || status=$?
test "$status" = 1
test ! -s "$work/text"
grep -q "check symbols can't be 9223372036854775807: this alphabet allows from 2 to 14\b" "$work/error"

# A code in the other case is read only if that's asked for.
crockford=0123456789ABCDEFGHJKMNPQRSTVWXYZ
printf d1jprv3fh1 | "$demo" --decode --ignore-case --check 2 $crockford > "$work/text"
printf hello | cmp - "$work/text"
status=0
printf d1jprv3fh1 | "$demo" --decode --check 2 $crockford > /dev/null 2> "$work/error" || status=$?
test "$status" = 1
grep -qF "'d' (U+0064) at byte 0 isn't in the alphabet" "$work/error"

# The option changes no encoded text, and a long stream may mix the cases.
"$demo" --check 4 --wrap 76 $crockford < "$work/input" > "$work/text"
"$demo" --ignore-case --check 4 --wrap 76 $crockford < "$work/input" | cmp - "$work/text"
tr A-M a-m < "$work/text" | "$demo" --decode --ignore-case --check 4 $crockford | cmp - "$work/input"

# An alphabet that has a letter in both cases is refused before anything is written.
status=0
printf hello | "$demo" --ignore-case 01aA > "$work/text" 2> "$work/error" || status=$?
test "$status" = 1
test ! -s "$work/text"
grep -qF "case can't be ignored: the alphabet has 'a' (U+0061) in both cases" "$work/error"

# So is one that isn't UTF-8. This ends with the lone byte c9.
status=0
printf '\257' | "$demo" "$(printf '0123456789ABCDE\311')" > "$work/text" 2> "$work/error" || status=$?
test "$status" = 1 || { echo "an alphabet that isn't UTF-8 gave $status"; exit 1; }
test ! -s "$work/text"
grep -qF "the alphabet isn't UTF-8" "$work/error"

# U+10FEC9, which stands for that byte in a program's arguments, is a symbol like any other.
private=$(printf '\364\217\273\211')
printf '\257' > "$work/byte"
"$demo" "0123456789ABCDE$private" < "$work/byte" > "$work/text"
printf 'A%s\n' "$private" | cmp - "$work/text"
"$demo" --decode "0123456789ABCDE$private" < "$work/text" | cmp - "$work/byte"
