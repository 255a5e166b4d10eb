#!/bin/sh
# A donor whose 999 parcels are all planned and approved through the server. It needs PROGRAM, PORT,
# URL and an empty database in DATABASE_URL, and takes about ten minutes. NAME_LENGTH is 100 unless
# it's set.
set -e
APPROVE=1 exec "$(dirname "$0")/../test/donor.py"
