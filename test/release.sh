#!/bin/sh
# Builds the release, which rejects some code that `stet prove` accepts. It works on a copy, so that
# out/ stays as it is.
set -e
project=$(dirname "$0")/..
for part in package.stet proofs saved share site src; do cp -R "$project/$part" .; done
stet release --no-tests --target x86_64-linux-gnu
test -x out/main
test -x out/copy_data
