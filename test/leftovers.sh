#!/bin/sh
# Puts each kind of thing under a name that no product has. Only the leftovers are removed.
set -e
set -u
export LC_ALL=C

echo '{"prefer": []}' > policy.json
echo '{"products": {}, "components": {}}' > inventory.json
mkdir out

title() {
  printf 'Third-party notices for %s\n' "$1"
}

title link > outside.txt
ln -s ../outside.txt out/NOTICES-link.txt
title inner > out/inner.txt
ln -s inner.txt out/NOTICES-inner.txt
ln -s NOTICES-loop.txt out/NOTICES-loop.txt
ln -s nothing out/NOTICES-nothing.txt
mkfifo out/NOTICES-pipe.txt
mkdir out/NOTICES-folder.txt
printf '\377\376\000\n' > out/NOTICES-binary.txt
: > out/UNRESOLVED.txt
ls -AF out > others

# Nothing after the first line matters.
{ title mixed; printf '\377\376\000'; } > out/NOTICES-mixed.txt
for name in $(seq 1000 1999); do title "$name" > "out/NOTICES-$name.txt"; done

"$PROGRAM" inventory.json --policy policy.json --out out > summary
for name in $(seq 1000 1999) mixed; do
  echo "$name: not in the inventory, removed NOTICES-$name.txt"
done | cmp - summary

ls -AF out | diff others -
title link | cmp - outside.txt
title inner | cmp - out/inner.txt
