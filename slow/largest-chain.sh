#!/bin/sh
# The most stores and items that the limits allow. It needs PROGRAM, PORT, URL and an empty database
# in DATABASE_URL, and takes about ten minutes.
set -e
STORES=1000 SELL_OUTS=4 exec "$(dirname "$0")/../test/chain.py"
