#!/bin/sh
# Tests the output and exit codes of the built program, $PROGRAM. It runs in an empty folder.
set -eu

# Runs a command, saves what it prints in the files out and err, and checks its exit code.
expect_exit() {
  expected_code=$1
  shift
  code=0
  "$@" > out 2> err || code=$?
  if [ "$code" != "$expected_code" ]; then
    echo "$*: expected exit code $expected_code, but got $code: $(cat err)"
    exit 1
  fi
}

expect_text() {
  grep -qF -- "$2" "$1" || { echo "expected '$2' in $1, but got: $(cat "$1")"; exit 1; }
}

cp -R "$(dirname "$0")/../example/." .

expect_exit 0 "$PROGRAM" mirror routers.csv upgrades.csv
expect_text out 'stepping stone for Gurb-Església, Vic-Seminari'
expect_text out 'Leaving: 2 images'

ln -s 21.02.bin mirror/wdr3600/stable.bin
expect_exit 0 "$PROGRAM" mirror routers.csv upgrades.csv
expect_text out 'linked as wdr3600/stable.bin'
expect_text out 'a link, and links never move'
expect_text out 'Leaving: 1 image,'
rm mirror/wdr3600/stable.bin

# This image's name leaves no room for a checksum file's ending.
longest="mirror/nanostation-m5/$(printf '%0251d' 0).bin"
echo image > "$longest"
expect_exit 0 "$PROGRAM" mirror routers.csv upgrades.csv
rm "$longest"

mkdir cold

# A real checksum file passes until its image is cut off, and a named pipe doesn't hang the run.
if command -v sha256sum > /dev/null; then
  cp -R mirror checked
  for image in checked/*/*.bin; do sha256sum "$image" > "$image.sha256"; done
  expect_exit 0 "$PROGRAM" checked routers.csv upgrades.csv
  printf x | tee checked/wdr3600/18.06.bin > checked/wdr3600/21.02.bin
  rm checked/wdr3600/23.05.bin.sha256
  mkfifo checked/wdr3600/23.05.bin.sha256
  expect_exit 2 "$PROGRAM" checked routers.csv upgrades.csv --move-to cold
  for version in 18.06 21.02 23.05; do expect_text err "wdr3600/$version.bin: "; done
fi

expect_exit 0 "$PROGRAM" mirror routers.csv upgrades.csv --move-to cold
expect_text out 'Moved to cold storage: 2 images'
[ "$(echo cold/*/*)" = 'cold/wdr3600/18.06.bin cold/wdr3600/21.02.bin' ]
[ "$(cd mirror/wdr3600 && echo *)" = '15.05.bin 17.01.bin 19.07.bin 23.05.bin' ]

# A link in cold storage that leads back to the mirror mustn't pass for a copy.
echo old > mirror/wdr3600/14.07.bin
ln -s ../../mirror/wdr3600/14.07.bin cold/wdr3600/14.07.bin
expect_exit 1 "$PROGRAM" mirror routers.csv upgrades.csv --move-to cold
expect_text mirror/wdr3600/14.07.bin old

# Shared memory stands in for a second disk, where there is any.
if other_disk=$(mktemp -d /dev/shm/cold.XXXXXX); then
  trap 'rm -r "$other_disk"' EXIT
  head -c 3000000 /dev/urandom > original
  cp original mirror/wdr3600/14.07.bin
  expect_exit 0 "$PROGRAM" mirror routers.csv upgrades.csv --move-to "$other_disk"
  cmp original "$other_disk/wdr3600/14.07.bin"
  [ ! -e mirror/wdr3600/14.07.bin ]

  # An upload stalls for the whole of a run, and then goes on.
  {
    echo first half
    expect_exit 1 "$PROGRAM" mirror routers.csv upgrades.csv --move-to "$other_disk" >&2
    echo second half
  } > mirror/wdr3600/24.10.bin
  expect_exit 0 "$PROGRAM" mirror routers.csv upgrades.csv --move-to "$other_disk"
  expect_text "$other_disk/wdr3600/24.10.bin" 'second half'
fi

# Two files that differ only in their last bytes aren't copies.
rm cold/wdr3600/14.07.bin
{ head -c 3000000 /dev/zero; echo new; } > mirror/wdr3600/14.07.bin
{ head -c 3000000 /dev/zero; echo old; } > cold/wdr3600/14.07.bin
expect_exit 1 "$PROGRAM" mirror routers.csv upgrades.csv --move-to cold
expect_text err 'another file of that name'

# A run waits for an upload that holds the mirror's lock, as README.md advises.
if command -v flock > /dev/null; then
  rm cold/wdr3600/14.07.bin
  flock mirror sh -c ': > locked; sleep 1; echo uploaded > mirror/wdr3600/14.07.bin' &
  until [ -e locked ]; do sleep 0.1; done
  expect_exit 0 "$PROGRAM" mirror routers.csv upgrades.csv --move-to cold
  wait
  expect_text cold/wdr3600/14.07.bin uploaded
fi

# A retired router returns. Its image keeps its mode, whatever the umask.
printf 'router,model,version,target\nTona,wdr3600,18.06,23.05\n' > returned.csv
chmod 664 cold/wdr3600/18.06.bin
chmod a-w cold cold/wdr3600
expect_exit 0 "$PROGRAM" mirror returned.csv upgrades.csv --look-in cold
expect_text out 'fetch  wdr3600/18.06.bin'
[ ! -e mirror/wdr3600/18.06.bin ]
(umask 077; expect_exit 0 "$PROGRAM" mirror returned.csv upgrades.csv --restore-from cold)
chmod u+w cold cold/wdr3600
cmp cold/wdr3600/18.06.bin mirror/wdr3600/18.06.bin
ls -l mirror/wdr3600/18.06.bin > out
expect_text out '-rw-rw-r--'

# A restore waits for a locked upload too, and then has no need of cold storage's image.
if command -v flock > /dev/null; then
  rm locked mirror/wdr3600/18.06.bin
  flock mirror sh -c ': > locked; sleep 1; echo uploaded > mirror/wdr3600/18.06.img' &
  until [ -e locked ]; do sleep 0.1; done
  expect_exit 0 "$PROGRAM" mirror returned.csv upgrades.csv --restore-from cold
  wait
  expect_text out 'Restored from cold storage: 0 images'
fi

# Replaces the mirror at $1 by the command $2, while a run with the option $3 waits for the lock.
# The run has to be refused, and leave the copies `backup` and $1 as they were.
expect_replaced() {
  rm -f locked
  flock "$1" sh -c ": > locked; sleep 1; $2" &
  until [ -e locked ]; do sleep 0.1; done
  expect_exit 2 "$PROGRAM" "$1" returned.csv upgrades.csv "$3" cold
  wait
  expect_text err 'the mirror was replaced'
  [ ! -s out ]
  diff -r mirror backup
  diff -r mirror "$1/"
  rm -rf "$1" backup next
}

if command -v flock > /dev/null; then
  rm mirror/wdr3600/18.06.img
  for option in --move-to --restore-from; do
    cp -R mirror served
    cp -R mirror next
    expect_replaced served 'mv served backup; mv next served' "$option"

    cp -R mirror backup
    cp -R mirror next
    ln -s backup served
    expect_replaced served 'ln -sfn next served' "$option"
  done
fi

expect_exit 2 "$PROGRAM" missing routers.csv upgrades.csv
expect_text err 'no such file or folder'

expect_exit 0 "$PROGRAM" --help
expect_text out usage
