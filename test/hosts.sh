#!/bin/sh
# Builds the library for C++, and runs the tests that call it from there.
set -e

make -s dist/facade_test
dist/facade_test
