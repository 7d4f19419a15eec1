#!/bin/sh
# The long session, with 1,000 strokes and 500 colorings. Set PROGRAM to the built program's full path.
set -e
script=$(cd "$(dirname "$0")/../test" && pwd)/long_session.py
folder=$(mktemp -d)
trap 'rm -r "$folder"' EXIT
cd "$folder"
"$script" 500
