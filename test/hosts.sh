#!/bin/sh
# Builds the library for C++, and runs all that calls it from there. The scripts in hosts/ aren't
# directly in test/, where they'd be started side by side before the build was done.
set -e

make -s dist/facade_test dist/scale_test dist/street_test dist/tower_test dist/street

dist/facade_test
dist/scale_test
dist/street_test
dist/tower_test

sh test/hosts/demo.sh
sh test/hosts/readme.sh
