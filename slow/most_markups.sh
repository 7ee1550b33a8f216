#!/bin/sh
# The largest catalog at 5,000 restaurants that each have a markup. Run it as you would
# largest_chain.sh. It takes about two minutes.
set -e
"$(dirname "$0")/../test/most_markups.py" 5000
