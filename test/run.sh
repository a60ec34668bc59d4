#!/bin/sh
# The built program makes the same station at any thread count.
set -eu

"$PROGRAM" synth one --length 1h --songs 10 --threads 1
"$PROGRAM" synth many --length 1h --songs 10 --threads 4
diff -r one many
