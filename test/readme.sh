#!/bin/sh
# Runs README.md's example in a project of its own, and compares what it prints with what README.md
# says. The other tests run inside the package, so they'd pass even if nobody could import it.
set -eu

package=$PWD
work=$(mktemp -d)
trap 'rm -rf "$work"' EXIT

code_block() { sed -n "/^\`\`\`$1\$/,/^\`\`\`\$/p" "$package/README.md" | sed '/^```/d'; }

cd "$work"
stet new user tool empty
cd user
rm -f src/*.tests
code_block stet > src/main.stet
stet add "$package" carrier/delivered
stet run src/main.stet > printed.txt
code_block text | diff - printed.txt
