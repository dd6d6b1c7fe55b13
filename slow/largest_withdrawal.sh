#!/bin/sh
# Withdraws and refills the largest month, which takes over a minute.
INTERVAL_SECONDS=1 exec python3 "$(dirname "$0")/../test/largest_withdrawal.py"
