#!/bin/sh
# Runs README.md's example, and compares what it prints with what that page shows.
set -e

work=$(mktemp -d)
trap 'rm -r "$work"' EXIT

block() { sed -n "/^\`\`\`$1\$/,/^\`\`\`\$/p" README.md | sed '1d;$d'; }

# In a copy of the package, the example can import it without `stet add` and its proofs.
mkdir "$work/core" "$work/example"
cp ./*.stet "$work"
cp core/*.stet "$work/core"
block stet | sed 's|^import you/anybase|import anybase|' > "$work/example/main.stet"
block text > "$work/shown"

cd "$work"
stet build example/main.stet --dev -o example/main > build.log 2>&1 || { cat build.log; exit 1; }
example/main > printed
diff shown printed
