#!/bin/sh
# The held keys, for 10 s each and with 10,000 colorings. Set PROGRAM to the built program's full path.
set -e
script=$(cd "$(dirname "$0")/../test" && pwd)/held_keys.py
folder=$(mktemp -d)
trap 'rm -r "$folder"' EXIT
cd "$folder"
"$script" 10000 10
