#!/bin/sh
# Tries the built program on a real disk, where links and inodes show. It runs in an empty folder.
set -eu

inode() { ls -i "$1" | awk '{ print $1 }'; }
expect_equal() { [ "$1" = "$2" ] || { echo "expected '$2', but got '$1'"; exit 1; }; }

printf 'a\t1\nb\t2\n' > rows
"$PROGRAM" build night.sst rows
"$PROGRAM" dump night.sst | diff rows -

# The store's table is the very file that was given.
"$PROGRAM" init db
given=$(inode night.sst)
"$PROGRAM" load db night.sst > /dev/null
expect_equal "$(inode db/tables/000001.sst)" "$given"
[ ! -e night.sst ]

# Replacing a part of it doesn't rewrite it.
printf 'b\t3\n' | "$PROGRAM" build night.sst
"$PROGRAM" load db night.sst --replace --from b > /dev/null
expect_equal "$(inode db/tables/000001.sst)" "$given"

# A file with another name is copied, so that a write through that name can't reach the store.
for link in 'ln' 'ln -s'; do
  printf 'c\t%s\n' "$link" | "$PROGRAM" build original.sst
  $link original.sst linked.sst
  "$PROGRAM" load db linked.sst > /dev/null
  echo overwritten >> original.sst
  expect_equal "$("$PROGRAM" get db c)" "$link"
done

# So is one that's still open for writing.
printf 'c\topen\n' | "$PROGRAM" build open.sst
{ "$PROGRAM" load db open.sst > /dev/null; echo overwritten >&3; } 3>> open.sst
expect_equal "$("$PROGRAM" get db c)" open

# A load that can't save its manifest gives the very same file back, even outside the working folder.
printf 'c\tunsaved\n' | "$PROGRAM" build night.sst
given=$(inode night.sst)
expect_equal "$(cd db; ulimit -f 0; "$PROGRAM" load . ../night.sst 2> /dev/null || echo $?)" 4
expect_equal "$(inode night.sst)" "$given"
echo overwritten > night.sst
expect_equal "$("$PROGRAM" get db c)" open

# A load that's done succeeds, even if there's no room for its report.
if [ -c /dev/full ]; then
  printf 'c\tunreported\n' | "$PROGRAM" build night.sst
  "$PROGRAM" load db night.sst > /dev/full 2> warning
  grep -q 'the load is done, but its report was lost' warning
fi

# A store's files aren't taken or overwritten, even if the path doesn't show whose they are.
"$PROGRAM" init new
ln -s db/tables to_tables
ln -s db/tables/000001.sst to_table
expect_refusal() { expect_equal "$("$PROGRAM" "$@" < /dev/null 2> /dev/null || echo $?)" 2; }
expect_refusal load new to_tables/000001.sst
(cd db/tables; expect_refusal load ../../new 000001.sst)
expect_refusal build to_table
expect_refusal build to_tables/new.sst
(cd db/logs; expect_refusal build 000001.log)
expect_refusal init to_tables/inner
(cd db/staging; expect_refusal init .; expect_refusal init ../logs/inner)
odd=$(printf '\377')
ln -s db/staging/inner "$odd"
expect_refusal init "$odd"
"$PROGRAM" load new to_table > /dev/null
[ ! -L to_table ]

# Arguments may be any bytes.
"$PROGRAM" put db "$(printf '\377')" ''
expect_equal "$("$PROGRAM" scan db --from '\xff')" "$(printf '\\xff\t')"
expect_equal "$("$PROGRAM" verify db)" 'ok: 4 keys'

# A trim that's done succeeds too, even if there's no room for its report.
if [ -c /dev/full ]; then
  "$PROGRAM" trim db > /dev/full 2> warning
  grep -q 'a table is trimmed, but its line was lost' warning
  [ ! -e db/tables/000001.sst ]
fi
