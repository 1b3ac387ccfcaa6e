#!/bin/sh
# Checks that the survey picks the same fragments as a real loader does, in the same order.
set -eu

if ! systemd-tmpfiles --help 2> /dev/null | grep -q -- --cat-config; then
  echo "systemd-tmpfiles isn't installed" > "$SKIP_FILE"
  exit 0
fi

low=$PWD/usr/lib/tmpfiles.d middle=$PWD/run/tmpfiles.d high=$PWD/etc/tmpfiles.d
mkdir -p "$low" "$middle" "$high"
add() {
  folder=$1
  shift
  for name; do echo "from = $folder/$name" > "$folder/$name"; done
}

add "$low" 9-a.conf 20-a.conf 20-a-b.conf 30-a.conf 40-a.conf 50-a.conf a.conf é.conf
add "$middle" 100-a.conf 30-a.conf 40-a.conf Z.conf _a.conf .dot.conf 60-a.CONF
add "$high" 30-a.conf 20-a.old.conf 20-a.conf.bak 20-a.conf~ 70-a.conf.txt
ln -s /dev/null "$high/50-a.conf"

systemd-tmpfiles --root="$PWD" --cat-config --no-pager | sed -n 's/^from = //p' > expected
"$PROGRAM" "$low" "$middle" "$high" > report || [ $? = 1 ]

# The report spells a path as a shell word, which bash turns back into its bytes.
sed -n '/^Loaded/,/^$/p' report | awk '$1 + 0 { print "echo", $2 }' | bash > loaded
[ "$(wc -l < expected)" = 11 ]
diff expected loaded
