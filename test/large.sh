#!/bin/sh
# Runs large inputs through the built program. Each takes about a second or less, so the time limits
# only catch a change that makes something many times slower.
. "$(dirname "$0")/helpers.sh"

lathe() { timeout 30 "$PROGRAM" "$@"; }

# A job of 14 million tokens, which repeats the sample's statements.
lathe pack "$examples/lathe.grammar" -o lathe.image
awk '
  /^end job/ { for (i = 0; i < 100000; i++) printf "%s", body; inside = 0 }
  { if (inside) body = body $0 "\n"; else print }
  /^begin/ { inside = 1 }
' "$examples/spindle.job" > long.job
timeout 7 "$PROGRAM" run lathe.image long.job > packed.out  # That's 2 million tokens a second.
lathe full "$examples/lathe.grammar" long.job > full.out
cmp packed.out full.out
grep -q 'accepted, with 14,600,140 tokens' packed.out

# A file is shared out among the cores, and a pipe isn't. They have to find the same mistake.
awk '/coolant flood/ && ++seen == 99000 { $0 = "  coolant on" } { print }' long.job > wrong.job
expect_exit 1 lathe run lathe.image - < wrong.job
mv err file.err
cat wrong.job | expect_exit 1 lathe run lathe.image -
cmp file.err err
grep -q '^-:1980010:11: found "on", but expected "flood"' file.err

# So is a trace, which is too long to keep.
lathe run lathe.image long.job --trace | cksum > packed.out
lathe full "$examples/lathe.grammar" long.job --trace | cksum > full.out
cmp packed.out full.out
test "$(lathe run lathe.image wrong.job --trace 2> err | grep -c '^shift')" = 14453992

# A million open parentheses, and then the end of the job.
awk 'BEGIN { printf "job \"deep\"\nbegin\nlet a = "; for (i = 0; i < 1000000; i++) printf "(" }' > deep.job
expect_exit 1 lathe run lathe.image deep.job
grep -q '^deep.job:3:1000009: found NEWLINE' err

# A sparse file of an exabyte is refused, where it once crashed or was read for ever.
# Few file systems can hold one.
if huge=$(mktemp -p /dev/shm 2> /dev/null); then
  trap 'rm -f "$huge"' EXIT
  echo '?' > "$huge"
  if truncate -s 1E "$huge" 2> /dev/null; then
    for options in '' --trace; do
      expect_exit 2 lathe run lathe.image "$huge" $options
      expect_text err 'too large'
    done
  fi
fi

# An image is refused without being read to its end, even if it's larger than memory.
cp lathe.image long.image
truncate -s 1T long.image zeros.image
expect_exit 4 lathe run long.image "$examples/spindle.job"
expect_last_line err 'long.image: the image is longer than its header says'
expect_exit 4 lathe run zeros.image "$examples/spindle.job"
expect_last_line err "zeros.image: this isn't a table image"
rm long.image zeros.image

# 4,000 rules, whose image has more slots than 16 bits can count.
awk 'BEGIN {
  print "s : %empty ;"
  for (i = 0; i < 1000; i++) {
    printf "s : s \"k%d\" n%d ;\n", i, i
    printf "n%d : NUMBER | \"k%d\" n%d | \"(\" s \")\" NAME ;\n", i, i * 7 % 1000, (i * 13 + 1) % 1000
  }
}' > wide.grammar
echo 'k999 k993 1 k0 ( k500 2 k1 k7 3 ) done' > wide.job
lathe pack wide.grammar -o wide.image
test "$(cksum < wide.image)" = '2694635689 2867754'  # That's what the plain packer makes of it.
lathe run wide.image wide.job --trace > packed.out
lathe full wide.grammar wide.job --trace > full.out
cmp packed.out full.out

# 750 rules of noise, with conflicts in thousands of cells.
awk '
  function below(n) { seed = seed * 16807 % 2147483647; return seed % n }
  BEGIN {
    seed = 1
    for (i = 0; i < 30; i++) {
      printf "n%d : \"t%d\" | n%d \"t0\"", i, below(20), (i + 1) % 30
      for (rule = 0; rule < 23; rule++) {
        size = below(5)
        printf "%s", size ? " |" : " | %empty"
        while (size--) if (below(2)) printf " n%d", below(30); else printf " \"t%d\"", below(20)
      }
      print " ;"
    }
  }
' > noise.grammar
expect_exit 3 lathe check noise.grammar
expect_last_line err 'noise.grammar: 1,922 conflicts, of which the first 20 are explained'

# 600 rules whose conflicts take half a minute to explain in full.
cp "$(dirname "$0")/tangle.grammar" tangle
expect_exit 3 timeout 10 "$PROGRAM" check tangle
test ! -s out
expect_last_line err 'tangle: 999 conflicts, of which the first 20 are explained'
test "$(grep -c '^tangle:.* conflict on ' err)" = 20
