#!/bin/sh
# Gives the built program, $PROGRAM, its own standard output to save to, by many names.
set -eu

seq 1 3000 > old.bin
{ seq 1 1500; echo 'a new line'; seq 1501 3000; } > new.bin
"$PROGRAM" plan old.bin new.bin update.plan > report

refusal="slotless: the output can't be standard output"

# Runs $command with the output $1, and saves its errors in the file err and its exit code in code.
save_to() {
  code=0
  "$PROGRAM" $command "$1" 3>&1 2> err || code=$?
  echo $code > code
}

expect_refusal() {
  if [ "$(cat code)" != 2 ] || [ "$(cat err)" != "$refusal" ] || [ -s out ]; then
    echo "$command $1: exit code $(cat code), $(wc -c < out) bytes written, and errors: $(cat err)"
    exit 1
  fi
}

: > out
ln out hard_link
ln -s out soft_link
ln -s /dev/stdout stream_link
mkfifo fifo

for command in 'plan old.bin new.bin' 'run old.bin update.plan -o'; do
  for name in /dev/stdout /dev/fd/1 /proc/self/fd/1 /dev/fd/3 stream_link; do
    save_to $name | cat > out
    expect_refusal $name
    save_to $name > out
    expect_refusal $name
  done

  for name in out ./out hard_link soft_link; do
    save_to $name > out
    expect_refusal $name
  done

  cat fifo > out &
  save_to fifo > fifo
  wait
  expect_refusal fifo

  # `script` gives it a terminal, and copies what that shows.
  script -qc "\"\$PROGRAM\" $command /dev/tty 2> err; echo \$? > code" /dev/null < /dev/null > out
  expect_refusal /dev/tty

  "$PROGRAM" $command /dev/null > /dev/null
  "$PROGRAM" $command /dev/null | grep -q 'matches the target'
done

# Another stream gets just what's saved.
"$PROGRAM" plan old.bin new.bin /dev/stderr 2>&1 > report | cmp - update.plan
"$PROGRAM" run old.bin update.plan -o /dev/stderr 2>&1 > report | cmp - new.bin
