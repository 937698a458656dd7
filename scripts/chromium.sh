#!/bin/sh
# Starts $REAL_CHROME for test/play.sh, with its network service inside the browser's own process.
# In a process of its own, that service outlives the browser for a moment, and saves a file in the
# profile while the profile is being removed. On a busy machine, the removal then fails with ENOTEMPTY.
exec "$REAL_CHROME" --enable-features=NetworkServiceInProcess2 "$@"
