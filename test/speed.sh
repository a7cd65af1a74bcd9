#!/bin/sh
# Builds the library for C with no sanitizer, and measures its searches. It runs in the project's folder.
set -eu

stet build --lib c lookalike.stet -o dist/speed
for host in indexer time_searches; do
  cc -O2 -Wall -Wextra -iquote dist/speed "hosts/c/$host.c" dist/speed/liblookalike.a -pthread -o "dist/speed/$host"
done

INDEXER=dist/speed/indexer TIME_SEARCHES=dist/speed/time_searches python3 -B hosts/c/speed_test.py
