#!/bin/sh
# The other tests run as native code, whose stack holds far deeper trees than these targets' do.
set -e
stet test tests/deep.tests --js
stet test tests/deep.tests --wasm
