#!/bin/sh
# Runs the built program against the demo's city, by way of a trial.
set -e
python3 "$(dirname "$0")/../demo/city.py" "$PROGRAM" --bikes 60 --stations 12 \
  --rollout '{"trial": 12, "rides": 2, "at_once": 6, "halt_after": 2}'
