#!/bin/sh
# Builds the library for C++, and runs the C++ callers against it.
set -eu

# This build proves nothing and its header says so, so it mustn't replace a release in dist/.
out=tmp/hosts
stet build --lib c arbiter.stet -o $out

# Compiles hosts/cpp/NAME.cpp as $out/NAME, with any objects that follow the name.
compile() {
  name=$1
  shift
  c++ -std=c++20 -O2 -Wall -Wextra -Werror -iquote $out "hosts/cpp/$name.cpp" "$@" \
    $out/libarbiter.a -pthread -o "$out/$name"
}

# The tests count the library's allocations, which needs its runtime.
cc -O2 -c $out/arbiter_rt.c -o $out/arbiter_rt.o
compile tests $out/arbiter_rt.o
$out/tests

compile demo
$out/demo | diff hosts/cpp/demo.txt -

# Prints README.md's block of code in the given language.
readme_block() { sed -n "/^\`\`\`$1\$/,/^\`\`\`\$/p" README.md | sed '1d;$d'; }

# README.md has to show the real example, and what it really prints.
readme_block cpp | diff hosts/cpp/example.cpp -
compile example
$out/example >$out/example.txt
readme_block text | diff $out/example.txt -
