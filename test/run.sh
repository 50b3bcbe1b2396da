#!/bin/sh
# Tests the output and exit codes of the built program, $PROGRAM. It runs in an empty folder.
set -e
set -u

# Runs a command, saves what it prints in the files out and err, and checks its exit code.
expect_exit() {
  expected_code=$1
  shift
  code=0
  "$@" > out 2> err || code=$?
  if [ "$code" != "$expected_code" ]; then
    echo "$*: expected exit code $expected_code, but got $code: $(cat err)"
    exit 1
  fi
}

expect_text() {
  grep -qF -- "$2" "$1" || { echo "expected '$2' in $1, but got: $(cat "$1")"; exit 1; }
}

cat > inventory.json <<'END'
{
  "products": {"app": {"ships": ["zip"], "builds_with": ["cc"]}, "sdk": {"ships": ["cc"]}},
  "components": {
    "zip": {"license": "GPL OR MIT", "copyrights": ["© Ann"]},
    "cc": {"license": "GPL"}
  },
  "texts": {"MIT": "Use it.", "GPL": "Share it."}
}
END

echo '{"prefer": ["MIT", "GPL"]}' > policy.json
expect_exit 0 "$PROGRAM" inventory.json --policy policy.json --out release/notices
expect_text release/notices/NOTICES-app.txt '© Ann'
expect_text release/notices/NOTICES-sdk.txt 'Share it.'

# A summary that's lost isn't a success, but the files are written first.
if [ -c /dev/full ]; then
  expect_exit 101 sh -c '"$PROGRAM" inventory.json --policy policy.json --out quiet > /dev/full'
  diff -r release/notices quiet
fi

echo '{"prefer": ["MIT"], "forbid": ["GPL"]}' > policy.json
expect_exit 1 "$PROGRAM" inventory.json --policy policy.json --out release/notices
expect_text release/notices/UNRESOLVED.txt 'Forbidden: GPL.'
test "$(LC_ALL=C ls -A release/notices | tr '\n' ' ')" = 'NOTICES-app.txt UNRESOLVED.txt '

# A blocked product loses its old file even if that's a link, and what the link led to is left alone.
echo 'an old notice' > kept.txt
ln -s ../../kept.txt release/notices/NOTICES-sdk.txt
expect_exit 1 "$PROGRAM" inventory.json --policy policy.json --out release/notices
test ! -L release/notices/NOTICES-sdk.txt
expect_text kept.txt 'an old notice'

# An input in the output folder is safe, whichever way it's reached.
mkdir both
cp inventory.json both/NOTICES-sdk.txt
ln -s both/NOTICES-sdk.txt linked.json
ln -s both linked
for arguments in 'linked.json --out both' 'both/NOTICES-sdk.txt --out linked'; do
  expect_exit 2 "$PROGRAM" $arguments --policy policy.json
  expect_text err 'the output would overwrite it'
  cmp inventory.json both/NOTICES-sdk.txt
done

expect_exit 2 "$PROGRAM" missing --policy policy.json --out release/notices
expect_text err 'no such file or folder'

expect_exit 3 "$PROGRAM" inventory.json --policy policy.json --out out

expect_exit 0 "$PROGRAM" --help
expect_text out usage

# A product's name may fill a file's name. One that can't be in it is refused, and no file changes.
write_product() {
  printf '{"products": {"%s": {}}, "components": {}}' "$1" > named.json
}

longest=$(printf '%0243d' 0)
write_product "$longest"
expect_exit 0 "$PROGRAM" named.json --policy policy.json --out named
test -f "named/NOTICES-$longest.txt"
cp -R named before
for product in "${longest}0" "$(printf '%02000d' 0)" 'kiosk\udbff\ude80'; do
  write_product "$product"
  expect_exit 2 "$PROGRAM" named.json --policy policy.json --out named
  expect_text err "can't name a file"
  diff -r before named
done
