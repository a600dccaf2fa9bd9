#!/bin/sh
# A job that comes down a real pipe is stopped at its mistake, whatever its writer does next. Each
# run takes a moment. One that waited for the writer would be stopped.
set -eu

examples=$(dirname "$0")/../examples
cp "$examples/lathe.grammar" .
"$PROGRAM" pack lathe.grammar -o lathe.image > /dev/null
mkfifo pipe

# The mistake comes after this many good lines, which fill no piece, about one, or dozens.
for lines in 0 3 9000 300000; do
  awk -v lines=$lines 'BEGIN {
    if (lines) print "job \"long\"\nbegin"
    for (i = 0; i < lines; i++) printf "  cut x %d\n", i
    print "coolant on"
  }' > job

  for command in 'run lathe.image' 'full lathe.grammar'; do
    for options in '' --trace; do
      "$PROGRAM" $command - $options < job > file.out 2> file.err || test $? = 1
      for name in - pipe; do
        # After it, the writer keeps quiet, or sends endless lines, or one endless line.
        for next in 'sleep 60' yes 'cat /dev/zero'; do
          (cat job && exec $next) > pipe 2> /dev/null &
          writer=$!
          input=/dev/null
          if [ $name = - ]; then input=pipe; fi
          code=0
          timeout 10 "$PROGRAM" $command $name $options < $input > out 2> err || code=$?
          kill $writer 2> /dev/null || true
          wait $writer 2> /dev/null || true
          if [ $code != 1 ]; then
            echo "$command $name $options, with $lines good lines and then $next: exit code $code"
            exit 1
          fi

          cmp file.out out
          sed 's/^pipe:/-:/' err | cmp file.err -
        done
      done
    done
  done
done
