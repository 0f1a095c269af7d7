#!/bin/sh
# Runs the built program, $PROGRAM, in an empty folder.
set -e

test "$("$PROGRAM" say 'I did it for science' | head -n 1)" = 'I ih ih hor hiyeh'
