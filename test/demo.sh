#!/bin/sh
# Builds the demo as a user of the package would, and checks what it prints.
set -e

mkdir -p tmp
stet build demo/main.stet -o tmp/demo
tmp/demo > tmp/demo.txt
diff demo/output.txt tmp/demo.txt
