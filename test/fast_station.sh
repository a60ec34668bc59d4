#!/bin/sh
# Checks a station that airs tracks fast and slow, as station.py does one that doesn't.
exec "$(dirname "$0")/station.py" --length 4h --songs 20 --jingles 6 --seed 3 --varispeed 4
