#!/bin/sh
# Builds the library for C, and runs its callers with checks for leaks and misused memory.
set -eu

stet build --lib c rebus.stet -o dist/c
compile() {
  cc -O2 -Wall -Wextra -Werror -fsanitize=address,undefined -fno-sanitize-recover=all -iquote dist/c \
    "hosts/c/$1.c" dist/c/rebus_rt.c dist/c/librebus.a -pthread -o "dist/$1_checked"
}

compile play
sh hosts/c/play_test.sh dist/play_checked

compile server_test
dist/server_test_checked
