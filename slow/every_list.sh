#!/bin/sh
# Checks that following the hints passes on Thursday, for all 420 lists, every opening shuffle and
# every run of tickles. Run it from the project's top. It takes some minutes, so the gate tries only
# two lists, and this adds a test of the rest to a copy of the project.
set -eu

copy=$(mktemp -d)
trap 'rm -rf "$copy"' EXIT
mkdir "$copy/src"
cp package.stet "$copy"
cp src/* "$copy/src"
cd "$copy"

for part in 0 1 2 3; do
  cat >> src/every_game.tests <<END

test "every list passes, part $part" {
  set_time_limit(1h)
  for at, agenda in every_list() {
    if at % 4 == $part { expect_advice_to_pass(:thursday, agenda) }
  }
}
END
done

stet test --optimized src/every_game.tests --only "every list passes"
