#!/bin/sh
set -e
# Builds the library, and runs the C++ programs against it. It starts in the package's folder.

stet build --lib c lanes.stet -o dist/c

compile() {
  name=$1
  shift
  c++ -std=c++17 -Wall -Wextra -Werror "$@" -Idist/c "hosts/cpp/$name.cpp" dist/c/liblanes.a \
    -pthread -o "dist/$name"
}

compile tests
dist/tests

compile scale -O2
dist/scale

compile demo
dist/demo | grep "a 25 m truck reaches every depot"
