#!/bin/sh
# Tests the output and exit codes of the built program, $PROGRAM. It runs in an empty folder.
set -eu

# Runs a command, saves what it prints in the files out and err, and checks its exit code.
expect_exit() {
  expected_code=$1
  shift
  code=0
  "$@" > out 2> err || code=$?
  if [ "$code" != "$expected_code" ]; then
    echo "$*: expected exit code $expected_code, but got $code: $(cat err)"
    exit 1
  fi
}

expect_text() {
  grep -qF -- "$2" "$1" || { echo "expected '$2' in $1, but got: $(cat "$1")"; exit 1; }
}

expect_mode() {
  mode=$(stat -L -c %a "$1")
  [ "$mode" = "$2" ] || { echo "expected $1 to have mode $2, but got $mode"; exit 1; }
}

umask 022
expect_exit 0 "$PROGRAM" sample -o good.heap
expect_exit 0 "$PROGRAM" examine good.heap --repair copy.heap
cmp good.heap copy.heap

expect_exit 0 "$PROGRAM" sample -o crash.heap -d overrun -d write-after-free -d bit-flip
expect_exit 1 "$PROGRAM" examine crash.heap --repair fixed.heap
expect_text out '3 findings'
expect_exit 0 "$PROGRAM" examine fixed.heap
expect_text out 'no findings'

# The snapshot can't be replaced under another name either.
ln -s crash.heap link.heap
cp crash.heap before.heap
expect_exit 2 "$PROGRAM" examine crash.heap --repair link.heap
cmp before.heap crash.heap

# Nor can it if it's piped in, since no file that exists is replaced then.
examine_piped() { cat a.heap | "$PROGRAM" examine /dev/stdin "$@"; }

expect_refusal() {
  expect_exit 2 "$@"
  expect_text err "the copy of a piped snapshot can't replace a file that exists"
  cmp out /dev/null
}

printf '%288s' '' | tr ' ' A | tee a.heap unrelated.heap > before.heap
ln -s a.heap soft.heap
ln a.heap hard.heap
for name in a.heap soft.heap hard.heap unrelated.heap; do
  expect_refusal examine_piped --repair $name
  cmp before.heap $name
done

# The refusal comes before the pipe is drained, so it doesn't wait for a writer.
mkfifo fifo
expect_refusal timeout 20 "$PROGRAM" examine fifo --repair a.heap

# This writer only makes its file once the pipe is being read.
timeout 20 sh -c 'tee late.heap < a.heap > fifo' &
expect_refusal "$PROGRAM" examine fifo --repair late.heap
wait
cmp before.heap late.heap

# A pipe still works with a new name, a device or no copy, and a redirected file isn't a pipe.
cat > report <<END
forward walk: 0 blocks, then stopped at 0x00000100
backward walk: 0 blocks, then stopped at 0x00000120

               spans           bytes
header             1             256
used               0               0
free               0               0
fenced             0               0
doubtful           1              32
total              2             288

0x00000000..0x00000008  the header's signature is wrong
    likely culprit: a stray write, unless this isn't a heap at all
0x00000008..0x00000010  the header's size, 4702111234474983745, isn't the snapshot's
    likely culprit: a snapshot that was cut short or added to, or else a stray write
0x00000010..0x00000100  the header has a wrong link for 15 free lists
    likely culprit: a stray write
0x00000100..0x00000120  the tag at 0x00000100 is written over
    likely culprit: a stray write

4 findings
END
for options in '--repair fresh.heap' '--repair /dev/null' ''; do
  expect_exit 1 examine_piped $options
  cmp report out
done
expect_exit 1 "$PROGRAM" examine /dev/stdin --repair unrelated.heap < a.heap
cmp report out
cmp fresh.heap unrelated.heap
expect_exit 0 "$PROGRAM" examine fresh.heap
cmp - out <<END
forward walk: 1 block, all the way
backward walk: 1 block, all the way

               spans           bytes
header             1             256
used               0               0
free               0               0
fenced             1              32
doubtful           0               0
total              2             288

no findings
END

# The copy is private, whatever the umask and whatever it replaces.
ln -s target.heap linked.heap
for mask in 000 022 277; do
  rm -f new.heap
  touch old.heap target.heap
  chmod 666 old.heap target.heap
  for name in new.heap old.heap linked.heap; do
    (umask $mask && expect_exit 0 "$PROGRAM" examine good.heap --repair $name)
    expect_mode $name 600
  done
done

# It isn't written to a file that the shell opened, which others may be able to read.
for name in /dev/stdout /dev/stderr /dev/fd/3; do
  expect_exit 3 "$PROGRAM" examine good.heap --repair $name 3> third
  if grep -l HEAPSNP1 out err third; then exit 1; fi
done

# It can still go down a pipe, or to a device.
"$PROGRAM" examine good.heap --repair /dev/stdout | cat > piped
cmp -n 65536 good.heap piped
expect_exit 0 "$PROGRAM" examine good.heap --repair /dev/null

# The report's file is private in the same way.
"$PROGRAM" examine good.heap > good.txt
for mask in 000 022 277; do
  rm new.heap
  chmod 666 old.heap target.heap
  for name in new.heap old.heap linked.heap; do
    (umask $mask && expect_exit 0 "$PROGRAM" examine good.heap --report $name)
    expect_mode $name 600
    cmp good.txt $name
  done
done

for name in /dev/stdout /dev/stderr /dev/fd/3 /dev/full; do
  expect_exit 3 "$PROGRAM" examine good.heap --report $name 3> third
  expect_text err $name
  if grep -l 'forward walk' out err third; then exit 1; fi
done

# The report can go down a pipe or to a device too, even the copy's.
"$PROGRAM" examine good.heap --report /dev/stdout | cmp - good.txt
"$PROGRAM" examine good.heap --report /dev/stderr 2>&1 > out | cmp - good.txt
cmp out /dev/null
"$PROGRAM" examine good.heap --repair /dev/stdout --report /dev/stdout | cmp - piped
expect_exit 0 "$PROGRAM" examine good.heap --repair /dev/null --report /dev/null
cmp out /dev/null

# With the report out of the way, the pipe holds just the copy.
"$PROGRAM" examine crash.heap --explain --repair /dev/stdout --report crash.txt | gzip > fixed.gz
zcat fixed.gz | cmp - fixed.heap
"$PROGRAM" examine crash.heap --explain | cmp - crash.txt

# The report can't replace the snapshot under any name.
for name in a.heap soft.heap hard.heap /dev/stdin; do
  expect_exit 2 "$PROGRAM" examine a.heap --report $name < a.heap
  expect_text err "$name: the report can't replace the snapshot"
  cmp before.heap a.heap
done

# Nor can it replace a file that may have been piped in, compressed or not.
expect_spared() {
  file=$1
  shift
  expect_exit 2 "$@" --report "$file"
  expect_text err "$file: the report can't replace what may be the piped snapshot"
}

examine_from() { $1 | "$PROGRAM" examine /dev/stdin "$2" "$3"; }

gzip < a.heap > a.gz
cp report own.txt
expect_spared a.heap examine_piped
expect_spared a.gz examine_from 'zcat a.gz'
expect_spared own.txt examine_from 'cat own.txt'
expect_spared a.heap timeout 20 "$PROGRAM" examine fifo
timeout 20 sh -c 'tee later.heap < a.heap > fifo' &
expect_spared later.heap "$PROGRAM" examine fifo
wait
cmp before.heap a.heap
cmp before.heap later.heap
zcat a.gz | cmp - before.heap
cmp report own.txt

# A piped snapshot's report can still go to a new file, an empty one or an earlier report.
touch empty.txt
for name in fresh.txt empty.txt crash.txt; do
  expect_exit 1 examine_piped --report $name
  cmp report $name
done
expect_exit 1 examine_piped --report /dev/null

# Any file that an interrupted save left may be the source of a piped snapshot, so it isn't cleared.
leftover='.fixed.bcd5c37fb60a29b9.saving~'

expect_leftover_spared() {
  expect_exit 2 "$@"
  expect_text err "$leftover was left by an interrupted save, and may be the snapshot"
  cmp out /dev/null
  cmp a.heap $leftover
  if [ -e fixed ] || [ -e other ]; then exit 1; fi
}

for options in '--repair fixed' '--report fixed' '--repair other --report fixed'; do
  cp a.heap $leftover
  expect_leftover_spared examine_piped $options
  expect_leftover_spared timeout 20 "$PROGRAM" examine fifo $options
  expect_leftover_spared "$PROGRAM" examine /dev/stdin $options < $leftover

  rm $leftover
  timeout 20 sh -c "exec 3> fifo; tee $leftover < a.heap >&3" &
  expect_leftover_spared "$PROGRAM" examine fifo $options
  wait
done

# A save's hidden file is beside the file that its name leads to.
mkdir below
ln -s .././fixed below/first
ln -s below/first second
for name in second below/./../fixed "$PWD/fixed"; do
  expect_leftover_spared "$PROGRAM" examine $leftover --repair "$name"
  expect_leftover_spared examine_piped --report "$name"
done

# The copy stays if the report's name is bad, or only leads to the copy once that's made.
ln -s loop loop
ln -s kept.heap to-copy
for name in loop to-copy good.heap/x . fifo "$(printf %0300d 0)"; do
  rm -f kept.heap
  expect_exit 3 "$PROGRAM" examine crash.heap --repair kept.heap --report "$name"
  expect_text err "$name"
  cmp fixed.heap kept.heap
done

# A sample keeps the mode of the file that it replaces.
chmod 664 old.heap
expect_exit 0 "$PROGRAM" sample -o old.heap
expect_mode old.heap 664

expect_exit 0 "$PROGRAM" --help
expect_text out usage

# Output that can't be written gives 3, whichever command prints it.
for command in 'examine good.heap' 'sample -o other.heap' \
    --help 'examine --help' 'sample --help' -h 'help examine'; do
  expect_exit 3 sh -c "\"\$0\" $command > /dev/full" "$PROGRAM"
  expect_text err 'is incomplete'
done
