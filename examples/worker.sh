#!/bin/sh
# A toy worker. The active copy adds lines to ./journal, and every copy "replays" it by counting
# them. To promote a copy, write the term to ./NAME.term.
set -eu

rm -f "$STANDBY_NAME.term"  # A worker always starts as a standby.
touch journal
while :; do
  if [ -s "$STANDBY_NAME.term" ]; then
    echo "$(cat "$STANDBY_NAME.term") $STANDBY_NAME" >> journal
  fi

  # With a rename, the last report is still there however this process ends.
  wc -l < journal > "$STANDBY_POSITION_FILE.new"
  mv "$STANDBY_POSITION_FILE.new" "$STANDBY_POSITION_FILE"
  sleep 0.1
done
