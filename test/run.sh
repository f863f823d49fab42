#!/bin/sh
# Tests the output and exit codes of the built program, $PROGRAM. It runs in an empty folder.
set -eu

# Runs a command, saves what it prints in the files out and err, and checks its exit code.
expect_exit() {
  expected_code=$1
  shift
  code=0
  "$@" > out 2> err || code=$?
  if [ "$code" != "$expected_code" ]; then
    echo "$*: expected exit code $expected_code, but got $code: $(cat err)"
    exit 1
  fi
}

expect_text() {
  grep -qF -- "$2" "$1" || { echo "expected '$2' in $1, but got: $(cat "$1")"; exit 1; }
}

printf '[b]\ny=\nx=1\n[a]\n' > in
printf '[a]\n[b]\nx=1\ny=\n' > expected
expect_exit 0 "$PROGRAM" pack in -o archive
expect_exit 0 "$PROGRAM" unpack archive
diff expected out

cat in | expect_exit 0 "$PROGRAM" pack - -o piped
cmp archive piped

# A collector that dies leaves the archive as it was.
printf '[db-1]\nport=54' | expect_exit 1 "$PROGRAM" pack - -o piped
expect_text err 'line 2: the snapshot is cut short'
false | expect_exit 1 "$PROGRAM" pack - -o piped
expect_text err 'the snapshot has no machines'

# This one is large enough to be read in parts.
head -c 20000000 /dev/zero | tr '\0' '\n' > blank
expect_exit 1 "$PROGRAM" pack blank -o piped
expect_text err 'the snapshot has no machines'
cmp archive piped

# Names and values needn't be text.
printf '[\377]\n\376=\000\r\n' > raw
expect_exit 0 "$PROGRAM" pack raw -o archive
expect_exit 0 "$PROGRAM" get archive "$(printf '\377')"
printf '\376=\000\r\n' | cmp - out
expect_exit 3 "$PROGRAM" get archive a

# A snapshot is read in pieces. No byte may be lost where two of them meet, not
# even a byte-order mark or a carriage return, which readers of lines often drop.
awk 'BEGIN {
  print "[a]"
  for (i = 0; i < 600000; i++) printf "\357\273\277x%06d=%d\r\n", i, i % 7
}' > long
expect_exit 0 "$PROGRAM" pack long -o archive
expect_exit 0 "$PROGRAM" unpack archive
cmp long out

ln -s in link
expect_exit 2 "$PROGRAM" pack in -o link
expect_text err 'would replace the snapshot'

cp in kept
expect_exit 2 "$PROGRAM" pack - -o in < in
expect_text err 'would replace the snapshot'
cmp in kept

# However the snapshot and the archive are reached, one can't replace the other.
# The snapshot's first line is empty, so it's still sound once that's been read.
printf '\n[a]\nx=1\n' | tee one > kept
ln -s one soft
ln one hard
ln -s . here
pack() { expect_exit 2 "$PROGRAM" pack "$1" -o "$archive"; }
for archive in one soft hard here/one; do
  for command in \
    'pack one' 'pack soft' 'pack hard' 'pack /dev/stdin < one' 'pack /dev/fd/3 3< one' \
    'pack - < one' 'pack - < hard' 'pack - <> one' '{ read -r _; pack -; } < one'
  do
    eval "$command"
    expect_text err 'would replace the snapshot'
    cmp one kept
  done
done

expect_exit 2 "$PROGRAM" unpack missing
expect_text err 'no such file or folder'

expect_exit 0 "$PROGRAM" --help
expect_text out usage

# Once the archive has been replaced, pack has succeeded, even if it can't say so.
printf '[new]\n' > newer
"$PROGRAM" pack newer -o archive >&- 2> err || { echo "pack exited with $?"; exit 1; }
expect_exit 0 "$PROGRAM" get archive new

# An archive that's written to standard output has nothing else mixed in.
"$PROGRAM" pack in -o /dev/stdout | cat > streamed
cmp streamed piped

# That holds by any name for it, and whether it's a pipe or a file.
for name in /dev/stdout /dev/fd/1 /dev/fd/3; do
  "$PROGRAM" pack in -o "$name" 3>&1 | cat > streamed
  cmp streamed piped
done

for name in /dev/stdout /dev/fd/1 /dev/fd/3 redirected; do
  "$PROGRAM" pack in -o "$name" > redirected 3>&1
  cmp redirected piped
done

# A link to it is refused.
ln -s /dev/stdout output
expect_exit 2 "$PROGRAM" pack in -o output
cmp out /dev/null

expect_mode() {
  [ "$(find "$2" -perm "$1")" ] || { echo "expected mode $1, but got: $(ls -l "$2")"; exit 1; }
}

# A new archive is private, whatever the umask is, and wherever the snapshot came from.
printf '[a]\npw=secret\n' > secret
chmod 600 secret
ln -s linked dangling
for mask in 022 000 007 077; do
  umask "$mask"
  expect_exit 0 "$PROGRAM" pack secret -o from_private
  expect_exit 0 "$PROGRAM" pack in -o from_public
  expect_exit 0 "$PROGRAM" pack - -o from_input < secret
  cat secret | expect_exit 0 "$PROGRAM" pack - -o from_pipe
  expect_exit 0 "$PROGRAM" pack secret -o dangling
  for name in from_private from_public from_input from_pipe linked; do
    expect_mode 600 "$name"
    rm "$name"
  done
done

# One that's replaced keeps its permissions, so it stays as shared as it was.
for mask in 000 077; do
  umask "$mask"
  for mode in 600 640 644 664; do
    chmod "$mode" archive
    expect_exit 0 "$PROGRAM" pack secret -o archive
    expect_mode "$mode" archive
  done
done

# A file that standard output goes to has the mode that the shell gave it.
umask 022
"$PROGRAM" pack secret -o /dev/stdout > printed
expect_mode 644 printed
cmp printed archive

# diff and apply save as pack does. A new file is private, and one that's replaced keeps its mode.
umask 000
expect_exit 0 "$PROGRAM" pack raw -o raw.tree
expect_exit 0 "$PROGRAM" diff piped raw.tree -o changes
expect_exit 0 "$PROGRAM" apply piped changes -o restored
cmp restored raw.tree
expect_mode 600 changes
expect_mode 600 restored
chmod 640 changes restored
expect_exit 0 "$PROGRAM" diff archive piped -o changes
expect_exit 0 "$PROGRAM" apply archive changes -o restored
expect_mode 640 changes
expect_mode 640 restored

"$PROGRAM" diff archive piped -o /dev/stdout | cmp - changes
"$PROGRAM" apply archive changes -o /dev/stdout | cmp - piped

# However a file that they read is reached, they don't replace it.
for input in archive changes; do
  cp "$input" kept
  ln -sf "$input" soft
  ln -f "$input" hard
  for name in "$input" soft hard "here/$input"; do
    expect_exit 2 "$PROGRAM" apply archive changes -o "$name"
    expect_text err "would replace $input"
    expect_exit 2 "$PROGRAM" diff piped /dev/stdin -o "$name" < "$input"
    expect_text err 'would replace /dev/stdin'
    cmp "$input" kept
  done
done

expect_exit 2 "$PROGRAM" diff archive piped -o missing/changes
expect_exit 2 "$PROGRAM" apply archive changes -o missing/restored
expect_exit 2 "$PROGRAM" show .

# A diff has its names and values byte for byte.
printf '[\377]\n\376=\377\n' | expect_exit 0 "$PROGRAM" pack - -o other.tree
expect_exit 0 "$PROGRAM" diff raw.tree other.tree
printf 'changed 1\n- \376=\000\r\n+ \376=\377\n[\377]\n' | cmp - out

# So has a name to ignore, even if it isn't text.
expect_exit 0 "$PROGRAM" diff raw.tree other.tree --ignore "$(printf '\377')"
printf 'changed 1\n- \376=\000\r\n+ \376=\377\n[\377]\n' | cmp - out
expect_exit 0 "$PROGRAM" diff raw.tree other.tree --ignore "$(printf '\376')"
cmp out /dev/null
expect_exit 0 "$PROGRAM" diff raw.tree other.tree --ignore "$(printf '\376')" -o changes
expect_exit 0 "$PROGRAM" show changes
cmp out /dev/null
