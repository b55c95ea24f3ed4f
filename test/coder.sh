#!/bin/sh
# Runs a part of the coder's load, both by stripes and source by source. The digests that it has to
# print are those of the package before it was tuned.
set -e

stet build coder/main.stet -o tmp/coder-test
tmp/coder-test 128 2>/dev/null | diff - test/coder.expected
tmp/coder-test 128 singly 2>/dev/null | diff - test/coder.expected
