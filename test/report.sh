#!/bin/sh
# The report is all that tells an editor what was left out, so it's never lost in silence.
set -eu
printer=$(dirname "$0")/../examples/printer.json
if ! test -c /dev/full; then echo "there's no /dev/full" > "$SKIP_FILE"; exit 0; fi

echo '{"flows": [{"title": "Lamp", "start": "a"}],
  "steps": [{"id": "a", "kind": "ending", "text": "It works."}]}' > sound.json

for export in "$printer" sound.json; do
  rm -rf articles
  code=0
  "$PROGRAM" "$export" articles > /dev/full 2> errors || code=$?
  echo "$export: exit code $code"
  test "$code" = 5
  grep -q "^unflow: the articles were saved, but the report couldn't be printed" errors
  test -n "$(ls articles)"
done
