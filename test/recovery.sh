#!/bin/sh
# Recovery at its real size. Each run takes about a second or less. One that went down the stack for
# every pop or every skipped token, or that waited for more input, would be stopped.
. "$(dirname "$0")/helpers.sh"

# Runs both kinds of table on the files `grammar` and `job`, and checks the last line of the errors.
expect_count() {
  count=$1
  shift
  "$PROGRAM" pack grammar -o image > /dev/null
  for command in 'run image' 'full grammar'; do
    expect_exit 1 timeout 20 "$PROGRAM" $command job --all "$@"
    expect_last_line err "job: $count"
    mv out "$command.out"
    mv err "$command.err"
  done

  cmp 'run image.out' 'full grammar.out'
  cmp 'run image.err' 'full grammar.err'
}

million() { awk -v text="$1" 'BEGIN { for (i = 0; i < 1000000; i++) printf text "\n", i % 3000 }'; }
with_words() {
  echo "$1"
  awk 'BEGIN { for (i = 0; i < 3000; i++) printf "word : \"k%d\" ;\n", i }'
}

# After any number of pops but the last, %error goes down the whole list before it's refused.
with_words 'job : list ";" | "(" list %error word | %error ";" ; list : "use" | "use" list ;' > grammar
{ million use; million k%d; echo ';'; } > job
expect_count '1 mistake' --trace
grep -qx 'pop 1000000' 'run image.out'
test "$(grep -c '^skip' 'run image.out')" = 1000000

# Here it's each of the skipped tokens that would.
with_words 'job : list ";" | "(" list word ; list : %error | "use" list ;' > grammar
expect_count '1 mistake'

# A million open parentheses.
cp "$examples/lathe.grammar" grammar
{ printf 'job "deep"\nbegin\nlet a = '; { million '('; million ']'; } | tr -d '\n'; printf '\nend job\n'; } > job
expect_count '1 mistake'

# 100 MB with 50 mistakes, from a file, which is shared among the cores, and from a pipe.
awk 'BEGIN {
  print "job \"long\"\nbegin"
  for (i = 1; i <= 3000000; i++) print (i % 60000 ? "  cut x 120.500 z -35.250 feed 0.2" : "  coolant on")
  print "end job"
}' > job
expect_count '50 mistakes'
grep -q '^job:3000002:11: found "on"' 'run image.err'
cat job | expect_exit 1 timeout 20 "$PROGRAM" run image - --all
cat out err | sed 's/^-:/job:/' | cmp - 'run image.err'

# Giving up ends an endless job.
{ echo 'job "endless"'; yes '?'; } 2> /dev/null | expect_exit 1 timeout 20 "$PROGRAM" run image - --all
expect_last_line err '-: gave up after 100 mistakes'

# 100 MB with 50 mistakes on one line.
echo 'job : %empty | job "cut" NUMBER ";" | job %error ";" ;' > grammar
awk 'BEGIN { for (i = 1; i <= 1000000; i++) printf "cut %94s; ", i % 20000 ? "1" : "?" }' > job
expect_count '50 mistakes'
grep -q '^job:1:99999998: found the stray' 'run image.err'

# In one stream with the trace, each message comes between the steps before and after it.
echo 'cut ? ;' | expect_exit 1 sh -c '"$PROGRAM" run image - --all --trace 2>&1'
test "$(cut -d ' ' -f 1 out | tr '\n' ' ')" = 'reduce shift -:1:5: pop shift skip shift reduce -: '
