#!/bin/sh
# Runs and proves the README's examples in a project of its own, as a user would.
set -eu

. test/importing_project.sh

awk '/^```/ { file = /stet/ ? "example" ++count : ""; next } file { print > file }' "$package/README.md"

for example in example*; do
  mv "$example" src/main.stet

  # Each line that prints says what it prints in a comment.
  sed -n 's|.*Console.print.*  // ||p' src/main.stet > expected
  stet run src/main.stet > printed
  test -s expected
  diff expected printed
  stet prove
done
