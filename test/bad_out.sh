#!/bin/sh
# The built program's limits let it reach only the path of --out, and not the folder that it checks.
printf 'product,region,month,units\nRoad,North,2027-01,10\n' > plan.csv

expect_refusal() {
  said=$("$PROGRAM" plan.csv --out "$1" 2>&1 > /dev/null)
  code=$?
  [ $code = 1 ] && [ "$said" = "sales-totals: can't save to \"$1\": $2" ] && return
  echo "--out $1 gave $code: $said"
  exit 1
}

expect_refusal nodir/x.csv "no such file or folder"
expect_refusal . "it's a folder"
[ "$(ls -A)" = plan.csv ]
