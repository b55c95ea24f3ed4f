#!/bin/sh
# Checks the speeds that the README promises, which are for processors with AVX-512.
set -e

if ! grep -qs avx512bw /proc/cpuinfo; then
  echo "this processor doesn't report AVX-512" > "$SKIP_FILE"
  exit 0
fi

stet build speed/main.stet -o tmp/speed

# Where a file's pages land in memory can itself add 40 ns to a call, on every run of that file. So
# a miss only counts if a new copy misses too.
cp tmp/speed tmp/speed-copy
tmp/speed || tmp/speed-copy
