#!/bin/sh
# A sheet that was cut short mustn't pass for a whole one, so $PROGRAM has to exit with 3.
set -eu

if [ ! -w /dev/full ]; then
  echo "there's no device that acts as a full disk" > "$SKIP_FILE"
  exit 0
fi

printf 'office CO\nclosure Oak\n' > plan
"$PROGRAM" sheets plan > out

code=0
"$PROGRAM" sheets plan > /dev/full 2> err || code=$?
if [ "$code" != 3 ] || ! grep -q '^splicesheet: output was lost: ' err; then
  echo "expected exit code 3 and a message, but got $code: $(cat err)"
  exit 1
fi
