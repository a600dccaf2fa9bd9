#!/bin/sh
# A mistake on top of a deep stack has to be explained about as quickly as the job is parsed. Each
# run takes under a second. One that went down the stack for every token would be stopped.
. "$(dirname "$0")/helpers.sh"

expect_mistake() {
  message=$1
  shift
  expect_exit 1 timeout 10 "$PROGRAM" "$@"
  expect_text err "$message"
}

# A list of statements that's right-recursive, in a language with many keywords.
awk 'BEGIN {
  print "job : %empty | \"use\" word job ;"
  for (i = 0; i < 3000; i++) printf "word : \"k%d\" ;\n", i
}' > list.grammar
"$PROGRAM" pack list.grammar -o list.image
awk 'BEGIN { for (i = 0; i < 1000000; i++) print "use k1"; print "k2" }' > list.job
expect_mistake '1000001:1: found "k2", but expected the end of the job or "use"' \
  run list.image list.job

# The tokens that go down the stack may also be wanted at its foot, and then the full tables take
# them there too. Each link of the chain may have one state or several, or an empty part.
for link in '"use" chain' '"use" middle ; middle : chain' '"use" chain tail ; tail : %empty'; do
  awk -v link="$link" 'BEGIN {
    print "job : chain word ; chain : %empty | " link " ;"
    for (i = 0; i < 3000; i++) printf "word : \"k%d\" ;\n", i
  }' > chain.grammar
  "$PROGRAM" pack chain.grammar -o chain.image
  awk 'BEGIN { for (i = 0; i < 1000000; i++) print "use"; print "?" }' > chain.job
  message='1000001:1: found the stray character ?, but expected "use", "k0", "k1", '
  expect_mistake "$message" run chain.image chain.job
  expect_mistake "$message" full chain.grammar chain.job
done

# Or they may go down together, and then each call for a reduction of its own.
awk 'BEGIN {
  print "job : chain word ; chain : %empty | \"use\" chain ;"
  for (i = 0; i < 3000; i++) printf "word : gap%d \"k%d\" ; gap%d : %%empty ;\n", i, i, i
}' > chain.grammar
"$PROGRAM" pack chain.grammar -o chain.image
expect_mistake "$message" run chain.image chain.job
expect_mistake "$message" full chain.grammar chain.job
