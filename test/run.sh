#!/bin/sh
# Runs the built program, $PROGRAM, on the examples and a real disk. It starts in an empty folder.
set -eu
examples=$(dirname "$0")/../examples

# Runs the program, saves what it prints in the file printed, and checks its exit code.
expect_exit() {
  expected_code=$1
  shift
  code=0
  "$PROGRAM" "$@" > printed 2>&1 || code=$?
  if [ "$code" != "$expected_code" ]; then
    echo "$*: expected exit code $expected_code, but got $code: $(cat printed)"
    exit 1
  fi
}

# Checks that README.md shows just what was printed, below the command that ends with these words.
expect_as_in_readme() {
  awk -v command="$1" '
    /^[^ ]/ { is_shown = 0 }
    is_shown { sub(/^    /, ""); print }
    /^    \$ / && substr($0, length($0) - length(command) + 1) == command { is_shown = 1 }
  ' "$examples/../README.md" | sed '$d' | diff - printed
}

mkdir plan
expect_exit 0 "$examples/workshop.json" plan
expect_as_in_readme 'workshop.json tmp/workshop'
grep -q '"identity": 101' plan/radios/Väst.json

# The hall has a dead spot behind its racking. Its plan takes the place of the workshop's.
expect_exit 1 "$examples/assembly-hall.json" plan/
grep -q 'Slingan, forward: no contact from 343.0 m' printed
expect_as_in_readme 'assembly-hall.json tmp/hall'
test "$(ls plan/radios | wc -l)" -eq 10

# The same factory always gives the same plan.
expect_exit 1 "$examples/assembly-hall.json" again
diff -r plan again

# A folder that holds the factory's own file is never replaced.
cp "$examples/workshop.json" plan/
expect_exit 2 plan/workshop.json plan
cmp "$examples/workshop.json" plan/workshop.json
rm plan/workshop.json

# Nor is one that holds it under a plan's name.
cp "$examples/workshop.json" plan/handovers.csv
expect_exit 2 plan/handovers.csv plan
cmp "$examples/workshop.json" plan/handovers.csv
cp again/handovers.csv plan/

# Nor is one with an empty folder of mine in it, or a link, even to a plan's own file.
mkdir plan/drafts
expect_exit 2 "$examples/workshop.json" plan
rmdir plan/drafts
for name in coverage.svg radios radios/Lager-1.json; do
  mv "plan/$name" aside
  ln -s "$PWD/again/$name" "plan/$name"
  expect_exit 2 "$examples/workshop.json" plan
  rm "plan/$name"
  mv aside "plan/$name"
done

# README.md's way to add a radio.
expect_exit 0 "$examples/workshop.json" workshop
expect_exit 0 "$examples/workshop-extended.json" workshop-2 --from workshop
test "$(tail -n 4 printed)" = '3 radios to change:
- Mitt: add Port (103)
- Öst: add Port (103)
- Port: new, with identity 103'
expect_as_in_readme '--from tmp/workshop'
cmp workshop/radios/Väst.json workshop-2/radios/Väst.json

# No link leads a new plan into the one in service, or lets that depend on the one that's replaced.
ln -s plan current
ln -s plan/radios settings
for folder in current current/next settings/next settings/..; do
  expect_exit 2 "$examples/workshop.json" "$folder" --from plan
  grep -qxF "cellplan: $folder would change the plan in service" printed
done
expect_exit 2 "$examples/workshop.json" plan --from current
grep -qxF 'cellplan: plan would change the plan in service' printed
mkdir -p linked-folder linked-file/radios
ln -s ../plan/radios linked-folder/
ln -s ../../plan/radios/Lager-1.json linked-file/radios/
expect_exit 2 "$examples/workshop.json" plan --from linked-folder
expect_exit 2 "$examples/workshop.json" plan --from linked-file
grep -qF "linked-file/radios/Lager-1.json isn't the settings" printed

# The folder can't be a link or the current one, and its parent has to exist.
ln -s plan link
expect_exit 3 "$examples/workshop.json" link
mkdir here
(cd here && "$PROGRAM" "$examples/workshop.json" . 2> /dev/null; test $? -eq 3 && test -z "$(ls -A)") || exit 1
expect_exit 3 "$examples/workshop.json" missing/plan
diff -r plan again
