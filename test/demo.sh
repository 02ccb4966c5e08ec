#!/bin/sh
# Runs the demo with library folders before, between and after its prefixes.
set -eu
folder=$(mktemp -d)
trap 'rm -rf "$folder"' EXIT
stet build demo/main.stet --dev -o "$folder/demo" > /dev/null

trace='Error
at a (/srv/shop/a.js:1:1)
at b (/srv/shop/node_modules/b.js:1:1)
at c (/srv/api/third party/c.js:1:1)
at d (--library-folder=node_modules.js:1:1)
at e (/srv/api/e.js:1:1)'

short='Error
at a (/srv/shop/a.js:1:1)
... 3 library frames
at e (/srv/api/e.js:1:1)'

check() {
  expected=$1
  shift
  printed=$(echo "$trace" | "$folder/demo" node "$@" 2> /dev/null)
  [ "$printed" = "$expected" ] || { echo "demo node $*: $printed"; exit 1; }
}

check "$trace" /srv/shop/ /srv/api/
check "$trace" /srv/shop/ /srv/api/ --library-folder=
check "$short" --library-folder=node_modules /srv/shop/ '--library-folder=third party' /srv/api/
check "$short" /srv/shop/ /srv/api/ '--library-folder=third party' --library-folder=node_modules
