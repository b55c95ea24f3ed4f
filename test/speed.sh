#!/bin/sh
# Checks the speeds that the README promises, which are for processors with AVX-512.
set -e

if ! grep -qs avx512bw /proc/cpuinfo; then
  echo "this processor doesn't report AVX-512" > "$SKIP_FILE"
  exit 0
fi

stet build speed/main.stet -o tmp/speed
tmp/speed
