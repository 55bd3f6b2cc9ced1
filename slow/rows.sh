#!/bin/sh
# Runs test/rows*.py on files of twenty million rows, which take up to 15 GB in the temporary folder.
#
#     slow/rows.sh PROGRAM
set -eu

PROGRAM=$(realpath "$1")
export PROGRAM
scripts=$(realpath "$(dirname "$0")/../test")
folder=$(mktemp -d)
trap 'rm -r "$folder"' EXIT
cd "$folder"
for script in "$scripts"/rows*.py; do "$script" 20000000; done
