#!/bin/sh
# Fills the quota of every parent in the fullest car, which makes over a million pieces of mail.
# Run it in an empty folder, with the built program in PROGRAM and a free port in PORT.
set -e
"$(dirname "$0")/../test/run.py" 10
