#!/bin/sh
# Runs a table of three million rows through each command.
set -eu

# Prints the rows from $1 up to $2, with the value $3.
rows() {
  awk -v from="$1" -v to="$2" -v value="$3" \
    'BEGIN { for (n = from; n < to; n++) printf "user%08d\t%s\n", n, value }'
}

"$PROGRAM" init db
rows 0 2500000 old | "$PROGRAM" build all.sst
"$PROGRAM" load db all.sst > /dev/null
rows 1900000 3000000 written | "$PROGRAM" write db --batch 10000

rows 1000000 1500000 new | "$PROGRAM" build night.sst
range='--replace --from user01000000 --to user02000000'
"$PROGRAM" load db night.sst $range --preview | grep -q 'clip 000001.sst in L6, dropping 1,000,000'
"$PROGRAM" load db night.sst $range | grep -q 'place night.sst -> L6'

expected=$({ rows 0 1000000 old; rows 1000000 1500000 new; rows 2000000 3000000 written; } | cksum)
[ "$("$PROGRAM" scan db | cksum)" = "$expected" ]
[ "$("$PROGRAM" verify db)" = 'ok: 2,500,000 keys' ]
"$PROGRAM" compact db
[ "$("$PROGRAM" scan db | cksum)" = "$expected" ]
[ "$("$PROGRAM" get db user01499999)" = new ]

number=$("$PROGRAM" begin db)
rows 500000 1200000 later | "$PROGRAM" write db --batch 10000
"$PROGRAM" compact db
[ "$("$PROGRAM" scan db --rebuild "$number" | cksum)" = "$expected" ]
rows 0 3000000 rebuilt | "$PROGRAM" build night.sst
"$PROGRAM" load db night.sst --rebuild "$number" | grep -q 'keep 700,000 keys'
expected=$({ rows 0 500000 rebuilt; rows 500000 1200000 later; rows 1200000 3000000 rebuilt; } | cksum)
[ "$("$PROGRAM" scan db | cksum)" = "$expected" ]

rows 200000 2000000 last | "$PROGRAM" build night.sst
"$PROGRAM" load db night.sst --replace --from user00200000 --to user02000000 > /dev/null
"$PROGRAM" trim db | grep -q 'keeping 1,200,000 of 3,000,000 rows'
expected=$({ rows 0 200000 rebuilt; rows 200000 2000000 last; rows 2000000 3000000 rebuilt; } | cksum)
[ "$("$PROGRAM" scan db | cksum)" = "$expected" ]
[ "$("$PROGRAM" verify db)" = 'ok: 3,000,000 keys' ]
