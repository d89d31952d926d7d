#!/bin/sh
# Tries each command of the built program, $PROGRAM, on real files. It runs in an empty folder.
set -eu

# Runs the program, and checks its exit code and what it prints.
check() {
  expected_code=$1
  expected_output=$2
  shift 2
  code=0
  output=$("$PROGRAM" "$@" 2>&1) || code=$?
  if [ "$code" != "$expected_code" ] || [ "$output" != "$expected_output" ]; then
    echo "$*: expected $expected_code and '$expected_output', but got $code and '$output'"
    exit 1
  fi
}

free='ok (quota 0, work 0)'
check 0 '' init stores/db
check 0 "$free" put stores/db greeting 'hello there'
check 0 'hello there' get stores/db greeting
check 0 'greeting hello there' scan stores/db
check 0 "$free" delete stores/db greeting
check 1 '' get stores/db greeting
check 0 'done (work 20, debt 0)' merge stores/db --all
check 0 'cap 100 (was 262144)' cap stores/db 100
check 4 "paced: there's no store in that folder" get missing greeting

not_utf8=$(printf 'a\377')
check 0 "$free" put stores/db -- -k "$not_utf8"
check 0 "$not_utf8" get stores/db -- -k

for command in 'put stores/db k v' 'get stores/db k' 'scan stores/db' 'batch stores/db' \
  'delete stores/db k' 'report stores/db' 'merge stores/db' 'cap stores/db 200'; do
  code=0
  message=$(echo 'get k' | "$PROGRAM" $command 2>&1 >/dev/full) || code=$?
  if [ "$code" != 4 ] || [ "$message" != 'paced: "standard output": the disk is full' ]; then
    echo "$command: with no room for its output, it gave $code and '$message'"
    exit 1
  fi
done
