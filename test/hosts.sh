#!/bin/sh
# Builds the library for C, and tests it from there. It runs in the project's folder.
set -eu

stet build --lib c lookalike.stet -o dist/c

# The sanitizer fails a run that leaks, or that reads memory after freeing it.
compile() {
  cc -O1 -Wall -Wextra -fsanitize=address -iquote dist/c "hosts/c/$1.c" \
    dist/c/lookalike_rt.c dist/c/liblookalike.a -pthread -o "dist/$1"
}

compile api_test
dist/api_test

compile indexer
INDEXER=dist/indexer python3 -B hosts/c/indexer_test.py
