#!/bin/sh
# Checks a whole week, as test/station.py does four hours. It takes a few minutes, and 11 GB in a
# temporary folder. PROGRAM is the full path of the built program.
set -eu

project=$(cd "$(dirname "$0")/.." && pwd)
folder=$(mktemp -d)
trap 'rm -rf "$folder"' EXIT
cd "$folder"
"$project/test/station.py" --length 168h --songs 300 --jingles 40 --seed "${1:-1}"
