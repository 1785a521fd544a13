#!/bin/sh
# Starts Chromium for test/play.sh, with its network service inside the main process.
# The screenshot script kills that process and then removes the profile. A separate network process
# would outlive it and save its state there, which makes the removal fail with ENOTEMPTY.
exec "$REAL_CHROME" --enable-features=NetworkServiceInProcess2 "$@"
