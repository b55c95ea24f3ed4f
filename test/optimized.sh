#!/bin/sh
# The ordinary tests run vector code a lane at a time. This checks the real instructions, with and
# without AVX-512, on large buffers.
set -e

stet build stress/main.stet -o tmp/optimized
stet build stress/main.stet --no-avx512 -o tmp/optimized-narrow

tmp/optimized &
wide=$!
status=0
tmp/optimized-narrow || status=1
wait "$wide" || status=1
exit "$status"
