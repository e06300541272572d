#!/bin/sh
# Copies a real tree with the built program, $PROGRAM, and compares the two.
set -eu

describe() {
  (cd "$1" && find . -mindepth 1 -printf '%p %y %m %U %G %T@ %l\n' | LC_ALL=C sort)
}

mkdir -p court/OS-1/orders court/OS-1/exhibits 'court/वाद 2' "court/$(printf 'OS\n\377')"
echo adjourned > court/OS-1/orders/1
echo index > "court/वाद 2/$(printf 'index\376')"
echo OS-1 > court/cause-list
head -c 5000000 /dev/urandom > court/OS-1/scan
chmod 440 court/OS-1/orders/1
ln -s /nowhere court/OS-1/related
ln -s OS-1 court/latest
describe court > before

"$PROGRAM" court backup --quiet 2s > out
grep -q '^5 copied' out
diff -r --no-dereference court backup/cases
describe backup/cases | diff before -
describe court | diff before -

"$PROGRAM" court backup > out
grep -q '^0 copied, 5 unchanged' out

chmod 750 court/OS-1
"$PROGRAM" court deep --depth 2 --quiet 2s > out
diff -r --no-dereference court deep/cases
[ "$(stat -c %a deep/cases/OS-1)" = 750 ]
