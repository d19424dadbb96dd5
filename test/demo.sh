#!/bin/sh
# Runs the demo on each format, with good and bad stems, and on a broken statement.
set -eu

folder=$(mktemp -d)
trap 'rm -rf "$folder"' EXIT
stet build demo/main.stet --dev -o "$folder/demo" > /dev/null

# Takes the input, the facts and the exit code that it should give, and then any options.
check() {
  input=$1 expected="$2, exit $3"
  shift 3
  code=0
  facts=$(echo "$input" | "$folder/demo" "$@" 2> /dev/null) || code=$?
  [ "$facts, exit $code" = "$expected" ] || { echo "$input gave $facts, exit $code"; exit 1; }
}

check '<s> <p> <o> .' '<s> <p> <o> .' 0
check '<g> { <s> <p> <o> }' '' 1
check '<g> { <s> <p> <o> }' '' 1 --format turtle
check '<g> { <s> <p> <o> }' '<s> <p> <o> <g> .' 0 --format trig
check '<g> { <s> <p> <o> .' '<s> <p> <o> <g> .' 1 --format trig
check '<s> <p> <o> <g> .' '<s> <p> <o> <g> .' 0 --format nquads
check '<s> <p> <o> .' '' 2 --format xml

check '[] <p> _:ann .' '_:_1 <p> _:ann .' 0
check '[] <p> _:ann .' '_:cat_1 <p> _:ann .' 0 --stem cat
check '[] { <s> <p> [] }' '<s> <p> _:g2_2 _:g2_1 .' 0 --stem g2 --format trig
check '_:a <p> <o> _:b .' '_:a <p> <o> _:b .' 0 --stem g2 --format nquads
check '_:shop_1 <p> <o> .' '_:_shop_1 <p> <o> .' 0 --stem old --format nquads
for stem in '' 1a a_b _a a.b 'a b' é abcdefghijklmnopqrstuvwxyzABCDEFG; do
  check '[] <p> <o> .' '' 2 --stem "$stem"
  "$folder/demo" --stem "$stem" < /dev/null 2>&1 | grep -q 'has to be an ASCII letter followed by'
done

# README.md runs it on the sample catalog, which has one broken statement.
code=0
"$folder/demo" < demo/catalog.ttl > "$folder/facts" 2> /dev/null || code=$?
[ "$code" -eq 1 ]
[ "$(wc -l < "$folder/facts")" -eq 12 ]

# A broken statement takes one line of standard error, which says what was skipped and why.
broken='<a> <p> <x> .
<b> <p>
u:y .
<c> <p> <z> .'
check "$broken" '<a> <p> <x> .
<c> <p> <z> .' 1
echo "$broken" | "$folder/demo" > /dev/null 2> "$folder/errors" || true
[ "$(wc -l < "$folder/errors")" -eq 1 ]
grep -q "skipped lines 2 to 3.*3:1: the prefix 'u:' hasn't been declared" "$folder/errors"
