#!/bin/sh
# Adds the package to a new program that mustn't panic or hang, as a crash handler would. The user's
# project repeats our proofs without our saved searches, so this can fail where the gate passes.
# Run it from the project's top. It takes about a minute.
set -eu
package=$PWD
folder=$(mktemp -d)
trap 'rm -rf "$folder"' EXIT
cd "$folder"

stet new handler tool empty > /dev/null
cd handler
rm -f src/*.tests
stet add "$package" local/condenser > ../added.txt 2>&1 || { cat ../added.txt; exit 1; }
if grep -e 'could panic' -e 'may not terminate' ../added.txt; then exit 1; fi

cat > src/main.stet <<'END'
must not panic
must terminate

import local/condenser

fn main() { Console.print(condenser.condense("at a.B.c(B.java:1)", condenser.java, ["a."]).text) }
END

stet prove
