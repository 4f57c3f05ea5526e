#!/bin/sh
# Checks that a release's C header agrees with README.md about what's proved.
set -eu

out=tmp/header
stet release arbiter.stet --lib c --no-tests -o $out

if grep -A 1 'not proved:' $out/arbiter.h; then
  echo "The header lists claims as not proved."
  exit 1
fi

# An export's claims are in the comment just above it.
awk '
  /^$/ { is_claimed = 0 }
  /^\/\/ - `keeps_standing_rules\(old self, self, result\)`/ { is_claimed = 1 }
  /^static inline .*[(] *arbiter_Game \*|^static inline .*, arbiter_Game \*/ && !/arbiter_drop_/ {
    exports += 1
    if (!is_claimed) { print "This has to claim keeps_standing_rules:", $0; bad = 1 }
  }
  END {
    if (exports == 0) { print "No export that edits a game was found."; bad = 1 }
    exit bad
  }
' $out/arbiter.h
