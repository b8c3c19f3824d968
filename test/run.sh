#!/bin/sh
# Loses and rebuilds real folders with awkward contents. It runs in an empty folder, with the built
# program in $PROGRAM.
set -eu
export LC_ALL=C

# Runs the program, saves what it prints in the file out, and checks its exit code.
expect_exit() {
  expected=$1
  shift
  code=0
  "$PROGRAM" "$@" > out 2>&1 || code=$?
  [ "$code" = "$expected" ] || { echo "$*: expected $expected, but got $code: $(cat out)"; exit 1; }
}

expect_text() {
  grep -qF -- "$1" out || { echo "expected '$1', but got: $(cat out)"; exit 1; }
}

# Another program's view of a tree: names, contents, links, modes, owners and times.
fingerprint() {
  tar -C "$1" --sort=name --format=posix --numeric-owner \
    --pax-option=exthdr.name=%d/%f,delete=atime,delete=ctime -cf - . | sha256sum
}

mkdir -p a/manuals/empty a/locked b c
head -c 1000000 /dev/urandom > a/manuals/generator.pdf
head -c 262144 /dev/urandom > b/one-block
head -c 700000 /dev/urandom > c/stores
echo odd > "a/$(printf 'not \377 utf-8')"
echo odder > "a/$(printf 'two\nlines')"
echo long > "a/$(printf '%0255d' 0)"
echo private > a/locked/file
: > a/nothing
truncate -s 50M a/sparse
echo end >> a/sparse
ln a/manuals/generator.pdf a/hard
ln -s /etc/nowhere a/absolute
ln -s "$(printf '../b/./\377')" a/outside
ln -P a/outside a/hard-symlink
mkfifo -m 640 a/pipe
chmod 4751 a/hard
chmod 2750 a/manuals
chmod 500 a/locked
chmod 711 a
touch -d '1957-01-23 04:05:06.123456789' a/nothing
touch -d '2200-01-01' b/one-block
touch -h -d '1999-01-01' a/absolute

# This path is longer than the system allows in one call.
long_name=$(printf '%0200d' 0)
mkdir deep
echo bottom > deep/file
for _ in $(seq 25); do
  mkdir above
  mv deep "above/$long_name"
  mv above deep
done
mv deep b/

expect_exit 0 init spare
for drive in a b c; do expect_exit 0 add spare $drive $drive; done
before=$(fingerprint a)
expect_exit 0 update spare
expect_exit 0 check spare
test "$(stat -c %a spare/catalog spare/parity | sort -u)" = 600

parity=$(stat -c '%s %y %z' spare/parity)
mv c/stores c/supplies
expect_exit 0 update spare
expect_text 'c: 0 added, 0 changed, 1 moved, 0 removed'
test "$(stat -c '%s %y %z' spare/parity)" = "$parity"

for drive in a b c; do
  mv $drive away
  mkdir $drive
  expect_exit 2 update spare
  expect_text "drive $drive appears empty"
  expect_exit 0 rebuild spare $drive --into $drive
  test "$(fingerprint $drive)" = "$(fingerprint away)"
  chmod -R u+w away
  rm -r away
done

test "$(fingerprint a)" = "$before"
test "$(du -k a/sparse | cut -f 1)" -lt 1024
expect_exit 0 update spare
test "$(stat -c '%s %y %z' spare/parity)" = "$parity"

# Each of those awkward things is kept by a rebuild that's resumed.
for drive in a b; do
  whole=$(fingerprint $drive)
  inodes=$(find $drive -printf '%i\n' | sort)
  mkdir $drive/.spare-drive-unfinished
  expect_exit 0 rebuild spare $drive --into $drive --resume
  expect_text "$(find $drive -type f -printf . | wc -c) already there"
  test "$(fingerprint $drive)" = "$whole"
  test "$(find $drive -printf '%i\n' | sort)" = "$inodes"
done

# A socket is recorded, and named as lost.
python3 -c 'import socket; socket.socket(socket.AF_UNIX).bind("c/socket")'
expect_exit 0 update spare
expect_exit 1 rebuild spare c --into new
expect_text 'lost: c/socket'

# A drive fails after a log on another has grown and been renamed, and a pipe has taken its name.
echo more >> c/supplies
mv c/supplies c/supplies.1
mkfifo c/supplies
mv a away
expect_exit 0 rebuild spare a --into a
test "$(fingerprint a)" = "$before"

chmod -R u+w a away
