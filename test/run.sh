#!/bin/sh
# Tests the output and exit codes of the built program, $PROGRAM. Each check is a function, which
# starts in its own copy of example/, with an empty folder `cold`.
set -eu

example=$(cd "$(dirname "$0")/../example" && pwd)

check() (
  echo "$*"
  cd "$(mktemp -d ./check.XXXXXX)"
  cp -R "$example/." .
  mkdir cold
  "$@"
)

# Ends the check if this machine lacks the command.
needs() {
  command -v "$1" > /dev/null || { echo "  skipped, since there's no $1"; exit 0; }
}

# Sets $other_disk to an empty folder in shared memory, or ends the check if there's none.
needs_other_disk() {
  other_disk=$(mktemp -d /dev/shm/cold.XXXXXX) || { echo "  skipped, with no /dev/shm"; exit 0; }
  trap 'rm -r "$other_disk"' EXIT
}

# Runs the program, saves what it prints in the files out and err, and checks its exit code.
expect_exit() {
  expected_code=$1
  shift
  code=0
  "$PROGRAM" "$@" > out 2> err || code=$?
  if [ "$code" != "$expected_code" ]; then
    echo "$*: expected exit code $expected_code, but got $code: $(cat err)" >&2
    exit 1
  fi
}

# The same, with the example's mirror and tables. Any arguments after the code are options.
expect_run() {
  expected_code=$1
  shift
  expect_exit "$expected_code" mirror routers.csv upgrades.csv "$@"
}

expect_text() {
  grep -qF -- "$2" "$1" || { echo "expected '$2' in $1, but got: $(cat "$1")" >&2; exit 1; }
}

# Returns once an upload holds the mirror's lock. It runs this command a second later, and ends.
start_locked_upload() {
  flock mirror sh -c ": > locked; sleep 1; $1" &
  until [ -e locked ]; do sleep 0.1; done
}

# Prunes the example, and then leaves one router in service, which needs 18.06 back.
prune_and_return_tona() {
  expect_run 0 --move-to cold
  printf 'router,model,version,target\nTona,wdr3600,18.06,23.05\n' > routers.csv
}

a_preview_names_the_routers() {
  expect_run 0
  expect_text out 'stepping stone for Gurb-Església, Vic-Seminari'
  expect_text out 'Leaving: 2 images'
}

a_link_keeps_its_image() {
  ln -s 21.02.bin mirror/wdr3600/stable.bin
  expect_run 0
  expect_text out 'linked as wdr3600/stable.bin'
  expect_text out 'a link, and links never move'
  expect_text out 'Leaving: 1 image,'
}

a_name_may_leave_no_room_for_a_checksum_files_ending() {
  echo image > "mirror/nanostation-m5/$(printf '%0251d' 0).bin"
  expect_run 0
}

real_checksums_pass_until_an_image_is_cut_off() {
  needs sha256sum
  for image in mirror/*/*.bin; do sha256sum "$image" > "$image.sha256"; done
  expect_run 0
  printf x | tee mirror/wdr3600/18.06.bin > mirror/wdr3600/21.02.bin

  # A named pipe mustn't hang the run.
  rm mirror/wdr3600/23.05.bin.sha256
  mkfifo mirror/wdr3600/23.05.bin.sha256
  expect_run 2 --move-to cold
  for version in 18.06 21.02 23.05; do expect_text err "wdr3600/$version.bin: "; done
}

a_move_takes_the_leaving_images() {
  expect_run 0 --move-to cold
  expect_text out 'Moved to cold storage: 2 images'
  [ "$(echo cold/*/*)" = 'cold/wdr3600/18.06.bin cold/wdr3600/21.02.bin' ]
  [ "$(cd mirror/wdr3600 && echo *)" = '15.05.bin 17.01.bin 19.07.bin 23.05.bin' ]
}

a_link_back_to_the_mirror_is_no_copy() {
  echo old > mirror/wdr3600/14.07.bin
  mkdir cold/wdr3600
  ln -s ../../mirror/wdr3600/14.07.bin cold/wdr3600/14.07.bin
  expect_run 1 --move-to cold
  expect_text mirror/wdr3600/14.07.bin old
}

a_file_that_differs_in_its_last_bytes_is_no_copy() {
  mkdir cold/wdr3600
  { head -c 3000000 /dev/zero; echo new; } > mirror/wdr3600/14.07.bin
  { head -c 3000000 /dev/zero; echo old; } > cold/wdr3600/14.07.bin
  expect_run 1 --move-to cold
  expect_text err 'another file of that name'
}

an_image_moves_to_another_disk() {
  needs_other_disk
  head -c 3000000 /dev/urandom > original
  cp original mirror/wdr3600/14.07.bin
  expect_run 0 --move-to "$other_disk"
  cmp original "$other_disk/wdr3600/14.07.bin"
  [ ! -e mirror/wdr3600/14.07.bin ]
}

an_upload_that_stalls_for_a_whole_run_is_kept() {
  needs_other_disk
  {
    echo first half
    expect_run 1 --move-to "$other_disk"
    echo second half
  } > mirror/wdr3600/24.10.bin
  expect_run 0 --move-to "$other_disk"
  expect_text "$other_disk/wdr3600/24.10.bin" 'second half'
}

a_move_waits_for_a_locked_upload() {
  needs flock
  echo old > mirror/wdr3600/14.07.bin
  start_locked_upload 'echo uploaded > mirror/wdr3600/14.07.bin'
  expect_run 0 --move-to cold
  wait
  expect_text cold/wdr3600/14.07.bin uploaded
}

an_image_returns_from_read_only_storage_with_its_mode() {
  prune_and_return_tona
  chmod 664 cold/wdr3600/18.06.bin
  chmod a-w cold cold/wdr3600
  expect_run 0 --look-in cold
  expect_text out 'fetch  wdr3600/18.06.bin'
  [ ! -e mirror/wdr3600/18.06.bin ]

  (umask 077; expect_run 0 --restore-from cold)
  chmod u+w cold cold/wdr3600
  cmp cold/wdr3600/18.06.bin mirror/wdr3600/18.06.bin
  ls -l mirror/wdr3600/18.06.bin > out
  expect_text out '-rw-rw-r--'
}

# The upload brings the version that the router needs, so cold storage's image stays where it is.
a_restore_waits_for_a_locked_upload() {
  needs flock
  prune_and_return_tona
  start_locked_upload 'echo uploaded > mirror/wdr3600/18.06.img'
  expect_run 0 --restore-from cold
  wait
  expect_text out 'Restored from cold storage: 0 images'
}

# While a run with the option $1 waits for the lock, an upload replaces the mirror in the way $2.
# The run has to leave both the first copy, `backup`, and the new mirror as they were.
a_replaced_mirror_is_refused() {
  needs flock
  prune_and_return_tona
  cp -R mirror original
  cp -R mirror next
  if [ "$2" = by_renaming ]; then
    start_locked_upload 'mv mirror backup; mv next mirror'
  else
    mv mirror backup
    ln -s backup mirror
    start_locked_upload 'ln -sfn next mirror'
  fi

  expect_run 2 "$1" cold
  wait
  expect_text err 'the mirror was replaced'
  [ ! -s out ]
  diff -r original backup
  diff -r original mirror/
}

a_missing_mirror_is_refused() {
  expect_exit 2 missing routers.csv upgrades.csv
  expect_text err 'no such file or folder'
}

the_help_gives_the_usage() {
  expect_exit 0 --help
  expect_text out usage
}

check a_preview_names_the_routers
check a_link_keeps_its_image
check a_name_may_leave_no_room_for_a_checksum_files_ending
check real_checksums_pass_until_an_image_is_cut_off
check a_move_takes_the_leaving_images
check a_link_back_to_the_mirror_is_no_copy
check a_file_that_differs_in_its_last_bytes_is_no_copy
check an_image_moves_to_another_disk
check an_upload_that_stalls_for_a_whole_run_is_kept
check a_move_waits_for_a_locked_upload
check an_image_returns_from_read_only_storage_with_its_mode
check a_restore_waits_for_a_locked_upload
for option in --move-to --restore-from; do
  check a_replaced_mirror_is_refused "$option" by_renaming
  check a_replaced_mirror_is_refused "$option" by_linking
done
check a_missing_mirror_is_refused
check the_help_gives_the_usage
