#!/bin/sh
# Tests the output and exit codes of the built program, $PROGRAM. It runs in an empty folder.
set -eu

# Runs a command, saves what it prints in the files out and err, and checks its exit code.
expect_exit() {
  expected_code=$1
  shift
  code=0
  "$@" > out 2> err || code=$?
  if [ "$code" != "$expected_code" ]; then
    echo "$*: expected exit code $expected_code, but got $code: $(cat err)"
    exit 1
  fi
}

expect_text() {
  grep -qF -- "$2" "$1" || { echo "expected '$2' in $1, but got: $(cat "$1")"; exit 1; }
}

mkdir site
printf '<img src=logo.png>' > site/index.html
printf abc > site/logo.png
logo=logo.$(sha256sum < site/logo.png | cut -c1-16).png
expect_exit 0 "$PROGRAM" site www
expect_text www/current/site/index.html "<img src=$logo>"
expect_text www/current/names.json "\"logo.png\": \"$logo\""
cmp site/logo.png "www/current/site/$logo"

# A file that hasn't changed, or that's carried along, is still the same file.
identity=$(stat -c '%i %y' "www/current/site/$logo")
expect_exit 0 "$PROGRAM" site www
printf def > site/logo.png
expect_exit 0 "$PROGRAM" site www
test "$(stat -c '%i %y' "www/current/site/$logo")" = "$identity"
expect_text "www/current/site/$logo" abc

# Neither a file's name nor a page has to be UTF-8.
printf abc > "site/$(printf 'caf\351.png')"
printf '\351<img src=caf%%E9.png>' > site/latin.html
expect_exit 0 "$PROGRAM" site www
printf '\351<img src=caf%%E9.ba7816bf8f01cfea.png>' | cmp - www/current/site/latin.html
test -f "www/current/site/$(printf 'caf\351.ba7816bf8f01cfea.png')"

# The exit code says that the release is live, even if the summary can't be printed.
expect_exit 0 sh -c '"$PROGRAM" site www > /dev/full'
expect_text err "the release is live"
expect_exit 0 python3 -c '
import os, subprocess
reader, writer = os.pipe()
os.close(reader)
subprocess.run([os.environ["PROGRAM"], "site", "www"], stdout=writer, check=True)'

# A named pipe is refused unless it's skipped, and is never waited for.
mkfifo site/pipe.css
expect_exit 1 "$PROGRAM" site www
expect_text err 'pipe.css: is a link, a pipe or a device'
expect_exit 0 "$PROGRAM" site www --skip pipe.css
rm site/pipe.css

# A private folder is refused, unless the whole site is private.
chmod 755 site
mkdir -m 700 site/private
printf Ann > site/private/donors.csv
expect_exit 1 "$PROGRAM" site www
expect_text err 'private: is private'
test ! -e www/current/site/private
chmod 711 site
expect_exit 1 "$PROGRAM" site www
chmod 700 site
expect_exit 0 "$PROGRAM" site www
expect_text www/current/site/private/donors.csv Ann

# A pattern that begins with the site's own path is refused, wherever the site is.
for path in "$PWD/site" "../${PWD##*/}/./site"; do
  expect_exit 1 "$PROGRAM" "$path" www --skip "$path/private/"
  expect_text err 'so use "private/"'
done

# A link can't hide that the output is inside the site.
ln -s site alias
expect_exit 2 "$PROGRAM" site alias/www
test ! -e site/www

expect_exit 0 "$PROGRAM" --help
expect_text out usage
expect_text out '--skip PATTERN'
