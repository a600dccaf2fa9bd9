#!/bin/sh
# A job that comes down a real pipe is stopped at its mistake, whatever its writer does next. Each
# run takes a moment. One that waited for the writer would be stopped.
. "$(dirname "$0")/helpers.sh"

cp "$examples/lathe.grammar" .
"$PROGRAM" pack lathe.grammar -o lathe.image > /dev/null
mkfifo pipe

writer=
stop_writer() {
  if [ -z "$writer" ]; then return; fi
  kill $writer 2> /dev/null || true
  wait $writer 2> /dev/null || true
  writer=
}
trap stop_writer EXIT

# The mistake comes after this many good lines, which fill no piece, about one, or dozens.
for lines in 0 3 9000 300000; do
  awk -v lines=$lines 'BEGIN {
    if (lines) print "job \"long\"\nbegin"
    for (i = 0; i < lines; i++) printf "  cut x %d\n", i
    print "coolant on"
  }' > job

  for command in 'run lathe.image' 'full lathe.grammar'; do
    for options in '' --trace; do
      expect_exit 1 "$PROGRAM" $command - $options < job
      mv out file.out
      mv err file.err
      for name in - pipe; do
        # After it, the writer keeps quiet, or sends endless lines, or one endless line.
        for next in 'sleep 60' yes 'cat /dev/zero'; do
          (cat job && exec $next) > pipe 2> /dev/null &
          writer=$!
          input=/dev/null
          if [ $name = - ]; then input=pipe; fi
          echo "$lines good lines, and then $next"
          expect_exit 1 timeout 10 "$PROGRAM" $command $name $options < $input
          stop_writer
          cmp file.out out
          sed 's/^pipe:/-:/' err | cmp file.err -
        done
      done
    done
  done
done
