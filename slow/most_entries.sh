#!/bin/sh
# The largest catalog at 5,000 restaurants with entries of their own, where 200 each may at most
# double a commit's time. Run it as you would largest_chain.sh. It takes about five minutes.
set -e
"$(dirname "$0")/../test/most_entries.py" 5000
