#!/bin/sh
# Runs test/weeks.sh on three years of tables. That takes a few minutes, and writes a gigabyte in
# the working folder. Set PROGRAM to the built program's path.
set -e

sh "$(dirname "$0")/../test/weeks.sh" 1096
