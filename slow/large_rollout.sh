#!/bin/sh
# Updates the large city by way of a trial. PROGRAM is the built program.
set -e
python3 "$(dirname "$0")/../demo/city.py" "$PROGRAM" --bikes 10000 --stations 500 --chunks 16 --seconds 120 \
  --rollout '{"trial": 1000, "rides": 100, "at_once": 400, "halt_after": 2}'
