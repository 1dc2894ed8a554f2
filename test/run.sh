#!/bin/sh
# Tests the output and exit codes of the built program, $PROGRAM. It runs in an empty folder.
set -eu

# Runs a command, saves what it prints in the files out and err, and checks its exit code.
expect_exit() {
  expected_code=$1
  shift
  code=0
  "$@" > out 2> err || code=$?
  if [ "$code" != "$expected_code" ]; then
    echo "$*: expected exit code $expected_code, but got $code: $(cat err)"
    exit 1
  fi
}

expect_text() {
  grep -qF -- "$2" "$1" || { echo "expected '$2' in $1, but got: $(cat "$1")"; exit 1; }
}

expect_mode() {
  mode=$(stat -L -c %a "$1")
  [ "$mode" = "$2" ] || { echo "expected $1 to have mode $2, but got $mode"; exit 1; }
}

umask 022
expect_exit 0 "$PROGRAM" sample -o good.heap
expect_exit 0 "$PROGRAM" examine good.heap --repair copy.heap
cmp good.heap copy.heap

expect_exit 0 "$PROGRAM" sample -o crash.heap -d overrun -d write-after-free -d bit-flip
expect_exit 1 "$PROGRAM" examine crash.heap --repair fixed.heap
expect_text out '3 findings'
expect_exit 0 "$PROGRAM" examine fixed.heap
expect_text out 'no findings'

# The snapshot can't be replaced under another name either.
ln -s crash.heap link.heap
cp crash.heap before.heap
expect_exit 2 "$PROGRAM" examine crash.heap --repair link.heap
cmp before.heap crash.heap

# The copy is private, whatever the umask and whatever it replaces.
ln -s target.heap linked.heap
for mask in 000 022 277; do
  rm -f new.heap
  touch old.heap target.heap
  chmod 666 old.heap target.heap
  for name in new.heap old.heap linked.heap; do
    (umask $mask && expect_exit 0 "$PROGRAM" examine good.heap --repair $name)
    expect_mode $name 600
  done
done

# It isn't written to a file that the shell opened, which others may be able to read.
for name in /dev/stdout /dev/stderr /dev/fd/3; do
  expect_exit 3 "$PROGRAM" examine good.heap --repair $name 3> third
  if grep -l HEAPSNP1 out err third; then exit 1; fi
done

# It can still go down a pipe, or to a device.
"$PROGRAM" examine good.heap --repair /dev/stdout | cat > piped
cmp -n 65536 good.heap piped
expect_exit 0 "$PROGRAM" examine good.heap --repair /dev/null

# A sample keeps the mode of the file that it replaces.
chmod 664 old.heap
expect_exit 0 "$PROGRAM" sample -o old.heap
expect_mode old.heap 664

expect_exit 0 "$PROGRAM" --help
expect_text out usage

# Output that can't be written gives 3, whichever command prints it.
for command in 'examine good.heap' 'sample -o other.heap'; do
  expect_exit 3 sh -c "\"\$0\" $command > /dev/full" "$PROGRAM"
  expect_text err 'is incomplete'
done
