#!/bin/sh
# Updates 10,000 bikes at 500 stations, which takes over a minute. PROGRAM is the built program.
set -e
python3 "$(dirname "$0")/../demo/city.py" "$PROGRAM" --bikes 10000 --stations 500 --chunks 16 --seconds 90
