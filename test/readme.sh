#!/bin/sh
# Runs each of README.md's examples as it says to, and compares what it prints with what's shown.

set -e
package=$(pwd)
folder=$(mktemp -d)
trap 'rm -rf "$folder"' EXIT
cd "$folder"

# An example's output is the block right after it.
awk '
  /^```stet$/ { count++; file = count ".example"; next }
  /^```$/ && file ~ /example$/ { file = ""; output_line = NR + 1; next }
  /^```$/ && NR == output_line { file = count ".shown"; next }
  /^```$/ { file = "" }
  file { print > file }
' "$package/README.md"

stet new drift tool empty > /dev/null
cd drift
stet add "$package" local/stability > /dev/null
for example in ../*.example; do
  cp "$example" src/main.stet
  stet run src/main.stet > ../printed
  diff "${example%.example}.shown" ../printed
done
