#!/bin/sh
# Runs README.md's first program, and checks that it prints what README.md shows.
set -e

first_block() { sed -n "/^\`\`\`$1\$/,\$p" README.md | sed '1d; /^```$/,$d'; }

# Inside its own folder, the package is imported without a scope.
mkdir -p tmp
first_block stet | sed 's|langar/hob|hob|' > tmp/readme.stet
stet build tmp/readme.stet -o tmp/readme
tmp/readme > tmp/readme.txt
first_block text | diff - tmp/readme.txt
