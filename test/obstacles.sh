#!/bin/sh
# Puts each kind of obstacle where one product's file belongs. Whatever becomes of that product, the
# blocked ones before and after it lose their old files, and nothing else is harmed.
set -e
set -u

echo '{"prefer": ["MIT"], "forbid": ["GPL"]}' > policy.json

check() {
  "$@" || { echo "with $obstacle and $license, this is false: $*"; cat err; exit 1; }
}

for license in MIT GPL; do
  for obstacle in link_out link_in link_loop link_to_nothing pipe full_folder; do
    rm -rf out
    mkdir out
    for file in NOTICES-first.txt NOTICES-last.txt UNRESOLVED.txt other.txt ../outside.txt; do
      echo old > "out/$file"
    done

    place=out/NOTICES-odd.txt
    case $obstacle in
      link_out) ln -s ../outside.txt $place ;;
      link_in) ln -s other.txt $place ;;
      link_loop) ln -s NOTICES-odd.txt $place ;;
      link_to_nothing) ln -s ../nothing $place ;;
      pipe) mkfifo $place ;;
      full_folder) mkdir -p $place/inside ;;
    esac

    cat > inventory.json <<END
{
  "products": {"first": {"ships": ["cc"]}, "odd": {"ships": ["lib"]}, "last": {"ships": ["cc"]}},
  "components": {"cc": {"license": "GPL"}, "lib": {"license": "$license"}},
  "texts": {"MIT": "Use it."}
}
END

    code=0
    "$PROGRAM" inventory.json --policy policy.json --out out > summary 2> err || code=$?
    check test ! -e out/NOTICES-first.txt
    check test ! -e out/NOTICES-last.txt
    check test "$(cat out/other.txt outside.txt | tr '\n' ' ')" = 'old old '

    # A link or a pipe can be removed, but nothing is saved through one.
    case $license:$obstacle in
      GPL:link_* | GPL:pipe)
        check test $code = 1
        check test ! -s err
        check test "$(LC_ALL=C ls -A out | tr '\n' ' ')" = 'UNRESOLVED.txt other.txt '
        check grep -qx 'odd is blocked by 1 component' out/UNRESOLVED.txt
        ;;
      *)
        check test $code = 3
        check test ! -e out/UNRESOLVED.txt
        ;;
    esac
  done
done
