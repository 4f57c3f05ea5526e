#!/bin/sh
# Builds the library for C++, and runs the C++ callers against it.
set -eu

stet build --lib c arbiter.stet -o dist/c

# Compiles hosts/cpp/NAME.cpp as dist/NAME.
compile() {
  c++ -std=c++20 -O2 -Wall -Wextra -Werror -iquote dist/c "hosts/cpp/$1.cpp" dist/c/libarbiter.a \
    -pthread -o "dist/$1"
}

compile tests
dist/tests

compile demo
dist/demo | diff hosts/cpp/demo.txt -
