#!/bin/sh
# Runs the built program, $PROGRAM, on an inventory that's far larger than a real one: 50,000
# components in one cycle, of which every tenth has its own spacing of a 10 KB text.
set -e
set -u

awk -v count=50000 'BEGIN {
  for (i = 0; i < 1000; i++) text = text "condition "
  printf "{\"texts\": {\"MIT\": \"%s\"}, \"products\": {\"bad\": {\"ships\": [\"c0\", \"tool\"]}", text
  for (i = 0; i < 3; i++) printf ", \"p%d\": {\"ships\": [\"c%d\"]}", i, i
  print "}, \"components\": {\"tool\": {\"license\": \"GPL\"}"
  for (i = 0; i < count; i++) {
    printf ", \"c%d\": {\"license\": \"GPL OR MIT\", \"copyrights\": [\"(c) %d\"],", i, i
    if (i % 10 == 0) {
      at = 10 * (i / 10 % 1000)
      spacing = substr("\\n\\n\\n\\n\\n", 1, 2 + 2 * int(i / 10000))
      printf "\"texts\": {\"MIT\": \"%s%s%s\"},", substr(text, 1, at), spacing, substr(text, at + 1)
    }
    printf "\"ships\": [\"c%d\", \"c0\"], \"builds_with\": [\"tool\"]}\n", (i + 1) % count
  }
  print "}}"
}' > inventory.json
echo '{"prefer": ["MIT"], "forbid": ["GPL"]}' > policy.json

code=0
"$PROGRAM" inventory.json --policy policy.json --out out > summary || code=$?
test "$code" = 1
test ! -e out/NOTICES-bad.txt
grep -qx 'bad is blocked by 1 component' out/UNRESOLVED.txt

for file in out/NOTICES-p0.txt out/NOTICES-p1.txt out/NOTICES-p2.txt; do
  test "$(grep -c '^c[0-9]*$' "$file")" = 50000
  test "$(grep '^  (c) ' "$file" | sort -u | wc -l)" -eq 50000
  test "$(grep -c '^Text ' "$file")" = 1
done

# The same inventory with 100,001 rulings. Each component has a finding that it needs OFL too, and an
# exception that allows OFL in p0 alone.
awk -v count=50000 'BEGIN {
  print "{\"tool\": {\"component\": \"tool\", \"written\": \"\", \"means\": \"MIT\", \"reason\": \"x\"}"
  for (i = 0; i < count; i++) {
    both = "\"component\": \"c" i "\", \"written\": \"GPL OR MIT\", \"reason\": \"x\""
    printf ", \"f%d\": {%s, \"means\": \"MIT AND OFL\"}", i, both
    printf ", \"e%d\": {%s, \"allow\": \"OFL\", \"products\": [\"p0\"]}\n", i, both
  }
  print "}"
}' > rulings.json
sed '1s/{"texts": {/&"OFL": "Share it.", /' inventory.json > fonts.json

code=0
"$PROGRAM" fonts.json --policy policy.json --rulings rulings.json --out out > summary || code=$?
test "$code" = 1
test "$(LC_ALL=C ls out | tr '\n' ' ')" = 'NOTICES-p0.txt UNRESOLVED.txt '
test "$(grep -c '^  License: OFL ' out/NOTICES-p0.txt)" = 50000
test "$(grep -c '^    Read by ruling f' out/UNRESOLVED.txt)" = 150000
test "$(grep -c '^ruling f[0-9]*: used in bad, p0, p1, p2$' summary)" = 50000
test "$(grep -c '^ruling e[0-9]*: used in p0$' summary)" = 50000
grep -qx 'ruling tool: stale' summary

# Naming p0 gives the same file, list and rulings' lines, and the blocked products don't fail it.
"$PROGRAM" fonts.json --policy policy.json --rulings rulings.json --out one --product p0 > alone
diff -r out one
grep -v ': BLOCKED by ' summary | cmp - alone

# Another product is only named if it loses a file.
echo 'signed off' > one/NOTICES-p2.txt
"$PROGRAM" fonts.json --policy policy.json --rulings rulings.json --out one --product p0 > again
diff -r out one
awk '{ print } NR == 1 { print "p2: BLOCKED by 50,000 components, removed NOTICES-p2.txt" }' alone \
  | cmp - again
