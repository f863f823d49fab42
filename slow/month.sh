#!/bin/sh
# Times $PROGRAM's diff, show and apply on thirty nights of 100,000 machines with 1,000 settings
# each, and checks what they make. It writes 1.4 GB to the working folder, and takes three minutes.
exec "$(dirname "$0")/../test/nights.py" 1000 30
