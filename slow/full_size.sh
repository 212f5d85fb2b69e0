#!/bin/sh
# Runs test/real_server.py with a full store of each shape, and once with the largest file.
# Then runs small_files.py and long_paths.py. Build the program first.
set -e
top=$(cd "$(dirname "$0")/.." && pwd)
export PROGRAM="${PROGRAM:-$top/tmp/main}" PORT="${PORT:-8391}"
scratch=$(mktemp -d)
trap 'rm -rf "$scratch"' EXIT
cd "$scratch"

run() {
  echo "$1"
  LARGE_FILE_MIB=$2 "$top/test/real_server.py" "$1" 199800 full
  rm -r data
}

run members 4096
run letters 1
run daily 1
run deep 1
"$top/slow/small_files.py"
"$top/slow/long_paths.py"
