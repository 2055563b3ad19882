#!/bin/sh
# Runs the built program, $PROGRAM, on real files. It starts in an empty folder.
set -eu

"$PROGRAM" defects create line:number day:date defect:text:12 --by line --by day --by defect
"$PROGRAM" defects status | grep -qx 'grouping    line:1 day:day defect:exact'
