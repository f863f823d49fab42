#!/bin/sh
# Tests the built program, $PROGRAM, with real files, links, pipes and permissions. Each check is a
# function that makes its own files, and is run in an empty folder of its own, under umask 022.
set -eu

check() {
  echo "$1"
  mkdir "$1"
  (cd "$1"; umask 022; "$1")
}

# Runs the program, saves what it prints in the files out and err, and checks its exit code.
expect_exit() {
  expected_code=$1
  shift
  code=0
  "$PROGRAM" "$@" > out 2> err || code=$?
  if [ "$code" != "$expected_code" ]; then
    echo "$*: expected exit code $expected_code, but got $code: $(cat err)"
    exit 1
  fi
}

expect_text() {
  grep -qF -- "$2" "$1" || { echo "expected '$2' in $1, but got: $(cat "$1")"; exit 1; }
}

expect_mode() {
  [ "$(find "$2" -perm "$1")" ] || { echo "expected mode $1, but got: $(ls -l "$2")"; exit 1; }
}

# Makes NAME.txt and NAME.tree, for each snapshot that's named.
make_archives() {
  for snapshot in "$@"; do
    case $snapshot in
      plain) printf '[b]\ny=\nx=1\n[a]\n' ;;
      raw) printf '[\377]\n\376=\000\r\n' ;;
      secret) printf '[a]\npw=secret\n' ;;
    esac > "$snapshot.txt"
    expect_exit 0 pack "$snapshot.txt" -o "$snapshot.tree"
  done
}

a_file_and_a_pipe_pack_alike() {
  make_archives plain
  expect_exit 0 unpack plain.tree
  printf '[a]\n[b]\nx=1\ny=\n' | diff - out
  cat plain.txt | expect_exit 0 pack - -o piped
  cmp plain.tree piped
}
check a_file_and_a_pipe_pack_alike

a_dead_collector_leaves_the_archive() {
  make_archives plain
  cp plain.tree kept
  printf '[db-1]\nport=54' | expect_exit 1 pack - -o plain.tree
  expect_text err 'line 2: the snapshot is cut short'
  false | expect_exit 1 pack - -o plain.tree
  expect_text err 'the snapshot has no machines'

  # This one is large enough to be read in parts.
  head -c 20000000 /dev/zero | tr '\0' '\n' > blank
  expect_exit 1 pack blank -o plain.tree
  expect_text err 'the snapshot has no machines'
  cmp plain.tree kept
}
check a_dead_collector_leaves_the_archive

# A snapshot is read in pieces. No byte may be lost where two of them meet, not even a byte-order
# mark or a carriage return, which readers of lines often drop.
no_byte_is_lost_between_pieces() {
  awk 'BEGIN {
    print "[a]"
    for (i = 0; i < 600000; i++) printf "\357\273\277x%06d=%d\r\n", i, i % 7
  }' > long
  expect_exit 0 pack long -o archive
  expect_exit 0 unpack archive
  cmp long out
}
check no_byte_is_lost_between_pieces

get_keeps_bytes_that_are_not_text() {
  make_archives raw
  expect_exit 0 get raw.tree "$(printf '\377')"
  printf '\376=\000\r\n' | cmp - out
  expect_exit 3 get raw.tree a
}
check get_keeps_bytes_that_are_not_text

diff_keeps_bytes_that_are_not_text() {
  make_archives raw
  printf '[\377]\n\376=\377\n' | expect_exit 0 pack - -o other.tree
  printf 'changed 1\n- \376=\000\r\n+ \376=\377\n[\377]\n' > expected
  expect_exit 0 diff raw.tree other.tree
  cmp expected out

  # A name to ignore is matched byte for byte too.
  expect_exit 0 diff raw.tree other.tree --ignore "$(printf '\377')"
  cmp expected out
  expect_exit 0 diff raw.tree other.tree --ignore "$(printf '\376')"
  cmp out /dev/null
  expect_exit 0 diff raw.tree other.tree --ignore "$(printf '\376')" -o changes
  expect_exit 0 show changes
  cmp out /dev/null
}
check diff_keeps_bytes_that_are_not_text

# That holds however the snapshot and the archive are reached.
pack_does_not_replace_its_snapshot() {
  # The snapshot's first line is empty, so it's still sound once that's been read.
  printf '\n[a]\nx=1\n' | tee one > kept
  ln -s one soft
  ln one hard
  ln -s . here
  pack() { expect_exit 2 pack "$1" -o "$archive"; }
  for archive in one soft hard here/one; do
    for command in \
      'pack one' 'pack soft' 'pack hard' 'pack /dev/stdin < one' 'pack /dev/fd/3 3< one' \
      'pack - < one' 'pack - < hard' 'pack - <> one' '{ read -r _; pack -; } < one'
    do
      eval "$command"
      expect_text err 'would replace the snapshot'
      cmp one kept
    done
  done
}
check pack_does_not_replace_its_snapshot

diff_and_apply_do_not_replace_what_they_read() {
  make_archives secret plain
  expect_exit 0 diff secret.tree plain.tree -o changes
  ln -s . here
  for input in secret.tree changes; do
    cp "$input" kept
    ln -sf "$input" soft
    ln -f "$input" hard
    for name in "$input" soft hard "here/$input"; do
      expect_exit 2 apply secret.tree changes -o "$name"
      expect_text err "would replace $input"
      expect_exit 2 diff plain.tree /dev/stdin -o "$name" < "$input"
      expect_text err 'would replace /dev/stdin'
      cmp "$input" kept
    done
  done
}
check diff_and_apply_do_not_replace_what_they_read

a_file_that_cannot_be_opened_exits_with_2() {
  make_archives secret plain
  expect_exit 0 diff secret.tree plain.tree -o changes
  expect_exit 2 unpack missing
  expect_text err 'no such file or folder'
  expect_exit 2 diff secret.tree plain.tree -o missing/changes
  expect_exit 2 apply secret.tree changes -o missing/restored
  expect_exit 2 show .
}
check a_file_that_cannot_be_opened_exits_with_2

help_is_printed() {
  expect_exit 0 --help
  expect_text out usage
}
check help_is_printed

# Once the archive has been replaced, pack has succeeded, even if it can't say so.
a_lost_summary_is_no_failure() {
  make_archives plain
  printf '[new]\n' > newer
  "$PROGRAM" pack newer -o plain.tree >&- 2> err || { echo "pack exited with $?"; exit 1; }
  expect_exit 0 get plain.tree new
}
check a_lost_summary_is_no_failure

# That holds by any name for it, and whether it's a pipe or a file.
standard_output_gets_just_the_saved_file() {
  make_archives secret plain
  for name in /dev/stdout /dev/fd/1 /dev/fd/3; do
    "$PROGRAM" pack plain.txt -o "$name" 3>&1 | cmp - plain.tree
  done

  for name in /dev/stdout /dev/fd/1 /dev/fd/3 redirected; do
    "$PROGRAM" pack plain.txt -o "$name" > redirected 3>&1
    cmp redirected plain.tree
  done

  expect_exit 0 diff secret.tree plain.tree -o changes
  "$PROGRAM" diff secret.tree plain.tree -o /dev/stdout | cmp - changes
  "$PROGRAM" apply secret.tree changes -o /dev/stdout | cmp - plain.tree

  # A link to it is refused.
  ln -s /dev/stdout output
  expect_exit 2 pack plain.txt -o output
  cmp out /dev/null
}
check standard_output_gets_just_the_saved_file

standard_output_has_the_mode_that_the_shell_gave_it() {
  make_archives secret
  chmod 600 secret.txt
  "$PROGRAM" pack secret.txt -o /dev/stdout > printed
  expect_mode 644 printed
  cmp printed secret.tree
}
check standard_output_has_the_mode_that_the_shell_gave_it

# That holds whatever the umask is, and wherever the snapshot came from.
a_new_archive_is_private() {
  make_archives secret plain
  chmod 600 secret.txt
  ln -s linked dangling
  for mask in 022 000 007 077; do
    umask "$mask"
    expect_exit 0 pack secret.txt -o from_private
    expect_exit 0 pack plain.txt -o from_public
    expect_exit 0 pack - -o from_input < secret.txt
    cat secret.txt | expect_exit 0 pack - -o from_pipe
    expect_exit 0 pack secret.txt -o dangling
    for name in from_private from_public from_input from_pipe linked; do
      expect_mode 600 "$name"
      rm "$name"
    done
  done
}
check a_new_archive_is_private

a_replaced_archive_stays_as_shared_as_it_was() {
  make_archives secret plain
  chmod 600 secret.txt
  for mask in 000 077; do
    umask "$mask"
    for mode in 600 640 644 664; do
      chmod "$mode" plain.tree
      expect_exit 0 pack secret.txt -o plain.tree
      expect_mode "$mode" plain.tree
    done
  done
}
check a_replaced_archive_stays_as_shared_as_it_was

# A new file is private, and one that's replaced keeps its mode.
diff_and_apply_save_as_pack_does() {
  umask 000
  make_archives plain raw secret
  expect_exit 0 diff plain.tree raw.tree -o changes
  expect_exit 0 apply plain.tree changes -o restored
  cmp restored raw.tree
  expect_mode 600 changes
  expect_mode 600 restored

  chmod 640 changes restored
  expect_exit 0 diff secret.tree plain.tree -o changes
  expect_exit 0 apply secret.tree changes -o restored
  expect_mode 640 changes
  expect_mode 640 restored
}
check diff_and_apply_save_as_pack_does
