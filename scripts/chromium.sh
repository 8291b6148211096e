#!/bin/sh
# Starts Chromium for test/play.sh, with its networking in the browser's own process.
# A separate network process outlives the browser, and saves "Network Persistent State" in the profile
# while that's being removed. About one run in six then failed with ENOTEMPTY on a busy machine.
exec chromium --enable-features=NetworkServiceInProcess2 "$@"
