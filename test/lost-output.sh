#!/bin/sh
# A worksheet that couldn't be written must not look like a success.
if [ ! -w /dev/full ]; then
  echo "there's no /dev/full to write to" > "$SKIP_FILE"
  exit 0
fi

echo '{"defendant": "Pat Doe", "hearing": "2026-06-01", "cases": [], "custody": []}' > docket.json
"$PROGRAM" docket.json > /dev/full 2> errors
[ $? -eq 3 ] && grep -F 'credit: the output is incomplete' errors
