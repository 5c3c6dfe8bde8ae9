#!/bin/sh
# A new project can add the package at the first try. `stet add` proves the package's guards by
# itself, and can refuse one that `stet prove` and `stet release` accept here.
set -eu
. test/support/new_project.sh

add_package
