#!/bin/sh
# The articles in examples/ are what the built program makes of the example export.
set -eu
examples=$(dirname "$0")/../examples

code=0
"$PROGRAM" "$examples/printer.json" articles > report || code=$?
test "$code" = 1
diff -r "$examples/printer" articles
diff - report <<'END'
wrote the-printer-wont-print.md
wrote pages-have-streaks.md
wrote contact-support.md
unreachable: no flow leads to step "fax"
END
