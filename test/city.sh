#!/bin/sh
# Runs the built program against the demo's city, with real sockets, files and time.
set -e
python3 "$(dirname "$0")/../demo/city.py" "$PROGRAM"
