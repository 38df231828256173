#!/bin/sh
# The built program, $PROGRAM, restores the files in saved/ with its real vector instructions.
set -eu

saved="$(dirname "$0")/../saved"
digest=0dadbb363ffcad09159e13d205381e4d9365e6e33940902c4c639e52b23dd556

for cores in 1 3; do
  for file in "$saved/version1.bps" "$saved/version2.bps"; do
    STET_CORES=$cores "$PROGRAM" restore "$file" original
    test "$(sha256sum < original)" = "$digest  -"
    cat "$file" | STET_CORES=$cores "$PROGRAM" restore - - | cmp - original
  done

  # Unlike the checks above, this one may change with a new version of the format.
  STET_CORES=$cores "$PROGRAM" shrink original - | cmp - "$saved/version2.bps"
done

digest=672938a1d1e379b9b040ec4a3980bed348abdef278873ce232143365b28b6238
for cores in 1 3; do
  STET_CORES=$cores "$PROGRAM" restore "$saved/version3.bps" original
  test "$(sha256sum < original)" = "$digest  -"

  # This may change with a new version too.
  STET_CORES=$cores "$PROGRAM" shrink --fields 1,2,3,4,5,6,7,8,1 original again.bps
  cmp again.bps "$saved/version3.bps"
done
