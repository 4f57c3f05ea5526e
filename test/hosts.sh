#!/bin/sh
# Builds the library for C++, and runs the C++ callers against it.
set -eu

# This build proves nothing and its header says so, so it mustn't replace a release in dist/.
out=tmp/hosts
stet build --lib c arbiter.stet -o $out

# Compiles hosts/cpp/NAME.cpp as $out/NAME.
compile() {
  c++ -std=c++20 -O2 -Wall -Wextra -Werror -iquote $out "hosts/cpp/$1.cpp" $out/libarbiter.a \
    -pthread -o "$out/$1"
}

compile tests
$out/tests

compile demo
$out/demo | diff hosts/cpp/demo.txt -
