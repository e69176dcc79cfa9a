#!/usr/bin/env bash
# Checks that withdrawing a finaliser takes constant time on average, by counting instructions.
exec python3 test/linear.py withdrawing
