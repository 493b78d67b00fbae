#!/bin/sh
# The full airport, with every kiosk serving 100 airlines. Set PROGRAM to the built server, and PORT
# to a free port.
set -e
"$(dirname "$0")/../test/full_airport.py" 100
