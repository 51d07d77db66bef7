#!/bin/sh
# Starts Chromium for play.sh and browser.py, with its network service in the browser's own process.
# As a process of its own, that outlives the browser, and writes to the profile's folder while that's
# being removed.
exec chromium "$@" --enable-features=NetworkServiceInProcess2
