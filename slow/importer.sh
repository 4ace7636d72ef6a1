#!/bin/sh
# Adds the package to a new program, which proves for itself the round trip, and then that no call
# can panic. A proof can pass here and fail there, where the prover may see less of the package and
# the standard library. Run it from the top folder.
set -e

package=$PWD
work=$(mktemp -d)
trap 'rm -r "$work"' EXIT
cd "$work"
stet new . tool empty > /dev/null
stet add "$package" you/anybase > add.log 2>&1 || { cat add.log; exit 1; }
if grep -E 'unproved|may not terminate' add.log; then exit 1; fi

rm -f src/*.tests
cat > src/main.stet <<'END'
import you/anybase { Codec }

fn comes_back(codec: Codec, bytes: [u8]) -> Bool {
  claim succeeds and result
  claim never panics

  codec.decode(codec.encode(bytes)) == bytes
}

fn main() { Console.print("{comes_back(Codec("0123456789"), "hello")}") }
END

stet prove --thorough
test "$(stet run src/main.stet)" = true

sed 's|^import anybase|import you/anybase|' "$package/strict/main.stet" > src/main.stet
stet release
