#!/bin/sh
# Builds the library and its C logger, and tests the logger. It runs in the package's folder.
set -eu

stet build --lib c gridder.stet -o dist/c
cc -O2 -Wall -Wextra -Werror -iquote dist/c hosts/c/logger.c dist/c/gridder_rt.c dist/c/libgridder.a \
  -pthread -lm -o dist/logger
LOGGER=dist/logger python3 -B -m unittest discover -s hosts/c
