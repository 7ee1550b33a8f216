#!/bin/sh
# The largest catalog at 5,000 restaurants that each have the most exclusions. Run it in an empty
# folder, with the built server in PROGRAM and a free port in PORT. It takes about two minutes.
set -e
"$(dirname "$0")/../test/largest.py" 5000 4999
