#!/bin/sh
set -e
# Builds the library, and runs the C++ programs against it. It starts in the package's folder.

stet build --lib c lanes.stet -o dist/c

compile() {
  name=$1
  shift
  c++ -std=c++17 -Wall -Wextra -Werror "$@" -Idist/c "hosts/cpp/$name.cpp" dist/c/liblanes.a \
    -pthread -o "dist/$name"
}

compile tests
dist/tests

compile scale -O2
dist/scale

compile demo
dist/demo | grep "a 25 m truck reaches every depot"

# README.md's first program prints what it says there.
first_block() { sed -n "/^\`\`\`$1\$/,\$p" README.md | sed -n '1d; /^```$/q; p'; }
first_block cpp > dist/example.cpp
c++ -std=c++17 -Idist/c -Ihosts/cpp dist/example.cpp dist/c/liblanes.a -pthread -o dist/example
dist/example > dist/example.txt
first_block text | diff - dist/example.txt

# A call that's added later has to be tried from a plugin too.
for call in $(sed -n 's/^static inline .* lanes_Network_\([a-z_]*\)(.*self.*/\1/p' dist/c/lanes.h); do
  grep -qF "network.$call(" hosts/cpp/random_call.hpp || {
    echo "random_call.hpp never calls $call"
    exit 1
  }
done

# Links an editor and its plugin with the library in a file. The plugin is loaded later, and then
# it's linked at the start.
share() {
  library=$1
  shift
  set -- -std=c++17 -Wall -Wextra -Werror -pthread "-I$(dirname "$library")" "$@"
  c++ "$@" -fPIC -shared -Wl,-z,nodelete hosts/cpp/plugin.cpp "$library" -o dist/plugin.so
  c++ "$@" -c hosts/cpp/editor.cpp -o dist/editor.o
  for plugin in "" dist/plugin.so; do
    c++ "$@" dist/editor.o -Wl,--no-as-needed $plugin "$library" -ldl -o dist/editor
    dist/editor dist/plugin.so
  done
}

share dist/c/liblanes.a
share dist/c/liblanes.a -O2
share dist/c/liblanes.a -O2 -fvisibility=hidden

stet build --lib c --shared lanes.stet -o dist/shared
share dist/shared/liblanes.so -DHAS_ONE_COPY '-Wl,-rpath,$ORIGIN/shared'
