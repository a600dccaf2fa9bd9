#!/bin/sh
# Tests the output and exit codes of the built program.
. "$(dirname "$0")/helpers.sh"

cp "$examples"/* .

expect_exit 0 "$PROGRAM" pack lathe.grammar -o lathe.image
expect_text out '342 rules'

expect_exit 0 "$PROGRAM" full lathe.grammar spindle.job --trace
mv out full.trace
expect_exit 0 "$PROGRAM" run lathe.image spindle.job --trace
cmp full.trace out

# The sample in whole flash pages, and in the largest page.
expect_exit 0 "$PROGRAM" pack lathe.grammar -o 256.image --page 256
expect_text out '256.image: 10,240 bytes, 2.3%'
expect_text out '256.image: 40 pages of 256 bytes, with 147 bytes to spare'
test "$(wc -c < 256.image)" -eq 10240
expect_exit 0 "$PROGRAM" pack lathe.grammar -o largest.image --page 1048576
test "$(wc -c < largest.image)" -eq 1048576
for image in 256.image largest.image; do
  expect_exit 0 "$PROGRAM" run $image spindle.job --trace
  cmp full.trace out
done

sed 's/coolant flood/coolant on/' spindle.job > wrong.job
expect_exit 1 "$PROGRAM" run lathe.image - < wrong.job
expect_text err '-:30:11: found "on", but expected "flood", "mist", "air", "through" or "off"'

expect_exit 2 "$PROGRAM" run lathe.image missing
expect_text err 'no such file or folder'

grep -v '"\*" "/"' lathe.grammar > ambiguous.grammar
expect_exit 3 "$PROGRAM" pack ambiguous.grammar -o ambiguous.image
expect_text err 'shift/reduce conflict on'
test ! -e ambiguous.image

echo 'job : %empty | job "cut" "x" NUMBER NEWLINE | job "pass" NEWLINE job "end" NEWLINE ;' > g
expect_exit 2 "$PROGRAM" pack g -o /dev/stdout
expect_text err 'standard output'
test ! -s out

head -c 4000 lathe.image > short.image
expect_exit 4 "$PROGRAM" run short.image spindle.job
expect_text err 'the image is truncated'

# Every command says so if its output can't be written.
if [ -w /dev/full ]; then
  for command in 'check lathe.grammar' 'rules lathe.grammar' 'pack lathe.grammar -o lathe.image' \
    'run lathe.image spindle.job' 'full lathe.grammar spindle.job --trace'; do
    expect_exit 2 sh -c "\"\$PROGRAM\" $command > /dev/full"
    expect_text err '"standard output": the disk is full'
  done
fi
