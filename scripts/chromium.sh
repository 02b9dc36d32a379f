#!/bin/sh
# Starts $REAL_CHROMIUM for test/play.sh, with its networking in the browser's own process.
# screenshots.mjs kills the browser and then deletes its profile. A separate network process would
# outlive the browser and save its state there, which can fail the deletion with ENOTEMPTY.
exec "$REAL_CHROMIUM" --enable-features=NetworkServiceInProcess2 "$@"
