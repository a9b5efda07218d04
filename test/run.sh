#!/bin/sh
# Tests the output and exit codes of the built program, $PROGRAM. It runs in an empty folder.
set -eu

# Runs a command, saves what it prints in the files out and err, and checks its exit code.
expect_exit() {
  expected_code=$1
  shift
  code=0
  "$@" > out 2> err || code=$?
  if [ "$code" != "$expected_code" ]; then
    echo "$*: expected exit code $expected_code, but got $code: $(cat err)"
    exit 1
  fi
}

expect_text() {
  grep -qF -- "$2" "$1" || { echo "expected '$2' in $1, but got: $(cat "$1")"; exit 1; }
}

expect_exit 0 "$PROGRAM" --help
expect_text out usage

expect_exit 0 "$PROGRAM" center init
[ "$(ls -ld center/private | cut -c1-10)" = drwx------ ]

# Applies the preview that's in the file out.
apply_preview() {
  expect_exit 0 "$PROGRAM" center apply "$(sed -n 's/^To do this, run: apply //p' out)"
}

# The copies have awkward names, and one is a hard link.
mkdir -p center/shared/public/Mary_Napa center/shared/members
echo portrait > center/shared/public/Mary_Napa/1.jpg
echo portrait > "center/shared/public/$(printf 'mary\nnapa.jpg')"
echo portrait > "center/shared/members/$(printf 'caf\351.jpg')"
ln center/shared/public/Mary_Napa/1.jpg center/shared/members/-linked.jpg
echo river > center/shared/public/river.jpg
cp -R center/shared before

expect_exit 0 "$PROGRAM" center record --name 'Mary Napa' --everyone --lifter 'Ruby Lane'
expect_exit 0 "$PROGRAM" center preview
if grep -qi napa out; then echo "a withheld name was printed: $(cat out)"; exit 1; fi
apply_preview
expect_text out 'Withdrew 4 files, and returned 0.'
(cd center/shared && ls -A members public) > listing
printf 'members:\nWITHHELD.txt\n\npublic:\nWITHHELD.txt\nriver.jpg\n' | diff - listing

expect_exit 1 "$PROGRAM" center lift 1 --by 'Tom Reed'
expect_exit 0 "$PROGRAM" center lift 1 --by 'Ruby Lane'
expect_exit 0 "$PROGRAM" center preview
apply_preview
diff -r before center/shared
[ -z "$(ls -A center/private/store)" ]

# Files that are directly in shared/ make up a whole batch, and have awkward names too.
for name in 1 WITHHELD.txt .artkeep-draft 'a\b' "$(printf 'caf\351')" "$(printf '%0255d' 0)"; do
  echo flyer > "center/shared/$name"
done
echo 'F1,Flyer,,,,,1' >> center/catalog.csv
cp -R center/shared with_flyers

expect_exit 0 "$PROGRAM" center record --work F1 --audience public --lifter 'Ruby Lane'
expect_exit 0 "$PROGRAM" center preview
apply_preview
expect_text out 'Withdrew 6 files, and returned 0.'
diff -r before center/shared

expect_exit 0 "$PROGRAM" center lift 2 --by 'Ruby Lane'
expect_exit 0 "$PROGRAM" center preview
apply_preview
diff -r with_flyers center/shared
