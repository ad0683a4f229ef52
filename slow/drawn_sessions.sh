#!/bin/sh
# Twice as many drawn sessions as the gate runs, which takes over a minute. Set PROGRAM to the
# absolute path of the built program.
set -e
script=$(realpath "$(dirname "$0")/../test/drawn_sessions.py")
folder=$(mktemp -d)
trap 'rm -rf "$folder"' EXIT
cd "$folder"
python3 -B "$script" 30
