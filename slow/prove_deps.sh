#!/bin/sh
# Every claim is proved again in a project that has added the package, though `stet add` doesn't
# copy proofs/found. Run this from the package's folder. It takes over a minute.
set -eu
. test/support/new_project.sh

add_package
stet prove deps
