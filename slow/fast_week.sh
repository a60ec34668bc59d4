#!/bin/sh
# Checks a week against 1,060 tracks at --varispeed 4. It takes about 20 minutes, and 13 GB in a
# temporary folder. PROGRAM is the full path of the built program.
set -eu

project=$(cd "$(dirname "$0")/.." && pwd)
folder=$(mktemp -d)
trap 'rm -rf "$folder"' EXIT
cd "$folder"
"$project/test/station.py" --length 168h --songs 1000 --jingles 60 --seed "${1:-1}" --varispeed 4
