#!/bin/sh
# Proves the package's claims for every type of item at once. Run it from the project's top, when
# README.md says to. It takes one to two minutes after `stet prove`, and longer otherwise.
#
# `stet prove` only covers the item types that this project happens to use. Publishing proves the
# claims for a type about which nothing is known but its traits, so this publishes to a folder that
# it then throws away. That only warns if a claim isn't proved, so the verdict has to be read.
#
# Publishing keeps nothing of that proof from one run to the next. About half of the time goes on
# packing/, which has no items in it, but which it can't be told to leave out.
set -eu

folder=$(mktemp -d)
trap 'rm -rf "$folder"' EXIT

# Publishing writes its verdict beside the source, so it gets a copy. Without proofs/, it would
# search again for the slowest proofs. The tests are left out, since the gate runs those.
mkdir "$folder/seqpool"
cp -R ./*.stet lemmas packing proofs "$folder/seqpool"
cd "$folder/seqpool"
rm packing/*.tests

if stet publish "$folder/release" seqpool 0 >"$folder/report" 2>&1 &&
  grep -qF 'Programs that trust seqpool will assume its claims.' "$folder/report" &&
  ! grep -qF 'not-assumed' "$folder/report"; then
  echo "The claims are proved for any type of item."
else
  cat "$folder/report"
  exit 1
fi
