#!/bin/sh
# Tests the output and exit codes of the built program, $PROGRAM. It runs in an empty folder.
set -eu

# Runs a command, saves what it prints in the files out and err, and checks its exit code.
expect_exit() {
  expected_code=$1
  shift
  code=0
  "$@" > out 2> err || code=$?
  if [ "$code" != "$expected_code" ]; then
    echo "$*: expected exit code $expected_code, but got $code: $(cat err)"
    exit 1
  fi
}

expect_text() {
  grep -qF -- "$2" "$1" || { echo "expected '$2' in $1, but got: $(cat "$1")"; exit 1; }
}

mkdir factory vessel
for name in 10-null 20-dangling 30-loop 40-pipe 50-outside; do
  echo "$name = factory" > "factory/$name.conf"
done
echo 'outside = yes' > outside
ln -s /dev/null vessel/10-null.conf
ln -s nowhere vessel/20-dangling.conf
ln -s 30-loop.conf vessel/30-loop.conf
mkfifo vessel/40-pipe.conf
ln -s "$PWD/outside" vessel/50-outside.conf
ln -s /dev/zero vessel/60-zero.conf
: > "vessel/$(printf '70-\377\033.conf')"
truncate -s 50G vessel/firmware.bin

expect_exit 1 "$PROGRAM" factory vessel temporary
sed -n '/^Warnings$/,$p' out > rest
diff - rest << 'END'
Warnings
  factory/20-dangling.conf is hidden by vessel/20-dangling.conf, which sets nothing
  vessel/20-dangling.conf is a broken link, so nothing loads under that name
  factory/30-loop.conf is hidden by vessel/30-loop.conf, which sets nothing
  vessel/30-loop.conf is a broken link, so nothing loads under that name
  factory/40-pipe.conf is hidden by vessel/40-pipe.conf, which sets nothing

Suggested renames, each taken by itself
  (--all adds 5 more, for what doesn't look like a fix)
END
expect_text out 'disabled by vessel/10-null.conf, a link to /dev/null'
expect_text out 'hidden by its namesake vessel/20-dangling.conf, a broken link'
expect_text out 'hidden by its namesake vessel/30-loop.conf, a broken link'
expect_text out 'hidden by its namesake vessel/40-pipe.conf, a pipe, a socket or a device'
grep -q '^  vessel/60-zero.conf  *a pipe, a socket or a device$' out
expect_text out 'outside = yes  (vessel/50-outside.conf:1)'
expect_text out "\$'vessel/70-\\xff\\x1b.conf'  sets nothing"

# With the broken links gone and the pipe hiding nothing, no odd entry needs attention.
rm vessel/20-dangling.conf vessel/30-loop.conf factory/40-pipe.conf
expect_exit 0 "$PROGRAM" factory vessel temporary

# A backslash is an ordinary byte in a name.
mkdir odd
ln -s ../outside 'odd/a\..\b.conf'
expect_exit 0 "$PROGRAM" odd
expect_text out 'outside = yes'

# A key needn't be UTF-8, and may start with a dash.
mkdir keys
printf '\377.a = 1\n\376.a = 2\n-b = 3\n' > keys/a.conf
expect_exit 0 "$PROGRAM" --key "$(printf '\377')" --key=-b keys
sed -n '/^Final settings$/,/^$/p' out > finals
diff - finals << 'END'
Final settings
  -b = 3  (keys/a.conf:3)
  $'\xff.a' = 1  (keys/a.conf:1)

END

# A folder can be spelled in any way.
for folder in ./vessel vessel/. vessel/../vessel "$PWD/./vessel"; do
  expect_exit 0 "$PROGRAM" "$folder"
  expect_text out 'outside = yes'
done

# Linux follows up to 40 links, so renaming this fix would break the one that starts the chain.
mkdir chain hops
echo 'x = 1' > chain/fix.txt
ln -s ../chain/fix.txt hops/1
for hop in $(seq 2 39); do ln -s "$((hop - 1))" "hops/$hop"; done
ln -s ../hops/39 chain/link.bak
expect_exit 1 "$PROGRAM" chain
expect_text out 'the link chain/link.bak depends on its name'

# The targets in a chain may add up to more than a path can hold.
far=$(printf '%0200d' 0)
mkdir long "$far"
echo 'x = 1' > long/fix.txt
for hop in $(seq 2 30); do ln -s "../$far/$((hop - 1))" "$far/$hop"; done
ln -s "../$far/30" long/z.conf
ln -s ../long/fix.conf "$far/1"
expect_exit 1 "$PROGRAM" long
expect_text out 'mv -i -- long/fix.txt long/fix-2.conf'
ln -sf ../long/fix.txt "$far/1"
expect_exit 0 "$PROGRAM" long
expect_text out 'x = 1  (long/z.conf:1)'

# A surveyed folder isn't retired from inside it, or from below it.
mkdir -p nested/site.conf/sub
echo 'a = 1' > nested/50-a.conf
echo 'a = 2' > nested/site.conf/10-a.conf
refusal='the plan would rename it, but the way to . goes through it'
expect_exit 2 env -C nested/site.conf "$PROGRAM" --retire ../site.conf .. .
expect_text err "fragments: ../site.conf: $refusal"
test ! -s out
expect_exit 2 env -C nested/site.conf/sub "$PROGRAM" --retire ../../site.conf ../.. .
expect_text err "fragments: ../../site.conf: $refusal"
test ! -s out

expect_exit 2 "$PROGRAM" missing
expect_text err 'none of these folders exists'

expect_exit 2 sh -c '"$PROGRAM" factory > /dev/full'
expect_text err 'the report is incomplete'

expect_exit 0 "$PROGRAM" --help
expect_text out usage
