# Reviews

## 2027-01-07, of db24f71
No wrong verdict, wrong trace, panic or lost data was found. There are two lesser bugs.

### Bugs, worst first
**1. Refusing a grammar of 492 rules can take two minutes.** This script adds 150 random rules to
the sample. Run it from the project's top, with its output to `tmp/slow.grammar`.

    import random, re
    r = random.Random(156)
    text = open("examples/lathe.grammar").read()
    names = re.findall(r"(?<!\S)[a-z_]+(?!\S)", re.sub(r"(?m)#.*|^%.*|negation", "", text))
    print(text)
    for _ in range(150):
        print(r.choice(names), ":", *r.choices(names, k=r.randrange(4)) or ["%empty"], ";")

- Right: `lathe check tmp/slow.grammar` refuses it in seconds. SPEC.md asks for seconds at several
  hundred rules, and the owner called 33 s for 600 tangled rules a fault (fc0963d). README.md
  doesn't warn of this kind of slowness. With seed 1, it takes 0.35 s.
- Seen: nothing for 125 s on an idle machine, and then the right last line, `812 conflicts, of which
  the first 20 are explained`. Seeds 15 and 73 each take about 100 s of processor time.
- It takes a badly tangled grammar. About 1 seed in 50 took over 8 s, and no grammar with 30 added
  rules or fewer took over 3 s.

**2. `pack` won't save to a pipe, unless that's standard error.** In bash:

    lathe pack examples/lathe.grammar -o >(wc -c)

- Right: 10,093 bytes go down the pipe, since README.md says that `pack` saves "anywhere but to
  standard output", and NOTES.md's other exceptions don't include pipes. If pipes aren't meant to
  work, README.md is what's wrong.
- Seen: exit code 2, with `it's a pipe, a socket or a device that can't be used here`. A named pipe
  and `-o /dev/fd/3` are refused too, though `-o /dev/stderr` into a pipe works. Nothing is lost.

### For the owner to decide
Each of these was tried, and is as README.md or NOTES.md says, or isn't ruled out by them.
- **Precedence can rule out a job with no warning.** This packs with "no conflicts", and then
  rejects `cut x by 1`. Its second rule can never be used.

      %left "x"
      job : "cut" mode "x" NUMBER | "cut" "x" "by" NUMBER ;
      mode : %empty %prec "x" | "fast" ;

- **A job that's overwritten in place during a run can be accepted.** `???` was written over line 5
  of a long job that was being traced. That run exited with 0, and the next one rejected the file.
- **A lone carriage return doesn't end a comment.** With `j : %empty | j "cut" NUMBER ";" ;`, the
  job `# part 1\rcut oops;\r` is accepted, with 0 tokens. CRLF works. A byte order mark is refused,
  and in a grammar it gets only `1:1: expected the name of a rule`.
- **A filled image ends with its checksum, and not with 0xFF.** One with a byte of 0xFF added is
  refused, as a dump of a larger flash would be. See the open question in NOTES.md.
- **An altered image runs if its checksum is made right.** One was made to expect `coolant blood`.
- **With `--all`, one slip can give several messages.** Leaving `wait` off `wait for input 1 on`
  makes it a `for` line, so `end job` is blamed too. A bad setting that begins with `tool` gets the
  later settings blamed.
- **Two kinds of run don't end in practice.** 40 levels of `a0 : a1 a1 ;` over an empty rule pack at
  once, but a job of one token was still going after 10 s. With `--all`, an endless bad job can be
  skipped for ever, as `yes` is by `s : "x" | %error "x" ;`.

### What was tried
- A separate LALR(1) builder, tokeniser and recovering parser, written in Python for this review.
  It agreed on the count of conflicts in 2,400 random grammars. On 880 without any, some with over
  255 terminals, it agreed on the count of states and on 2,700 jobs' verdicts, messages and traces.
  Each job went through `run` and `full`, with and without `--all` and `--trace`, by file or pipe.
- The same for 100 jobs of up to 10 MB in the sample's language, with deep nests, long lines, `#` in
  strings, and mistakes near where pieces are cut. Also 9,150 one-word slips, with `--all`.
- 11,000 damaged or tangled grammars, and 3,000 forged images with right checksums. None panicked.
- 40,000 keywords, 900 operators, a chain of 20,000 rules, nests 2 million deep, a line of 200 MB.
- `--page` at its limits, around the image's size, and with bad numbers. Filled images cut short.
  Saving through links and descriptors, to a full disk, and 20 times at once.
- Jobs that were cut short or replaced during a run, pipes held open after a mistake, standard input
  that was partly read, and a trace fed back in as a job.

## 2027-01-07, a second review, of 7df0f81
The code hasn't changed since the review above, so its two bugs are still open. This one looked
where that one didn't. It too found no wrong verdict, wrong trace or panic. There are four lesser
bugs, and the first two take an unusual way of naming the image. The commands are for bash.

### Bugs, worst first
**1. A failed `pack` destroys the old image, if that's named by a descriptor.** The limit on a
file's size stands in for a full disk.

    lathe pack examples/lathe.grammar -o tmp/saved
    (ulimit -f 4; lathe pack examples/lathe.grammar -o /dev/fd/7 7<> tmp/saved)

- Right: `tmp/saved` is still the old image, as it is with `-o tmp/saved`. NOTES.md says that
  "`pack` replaces an image whole or not at all".
- Seen: exit code 2, and `tmp/saved` has 4,096 bytes, which `run` refuses as truncated.
  `-o /dev/stdin < tmp/saved` does the same.

**2. `pack` can exit with 0 and leave an image that's refused.** It takes a standard error that was
written to and then emptied, as a log is when it's rotated.

    { echo old >&2; : > tmp/saved; lathe pack examples/lathe.grammar -o /dev/stderr; } 2> tmp/saved

- Right: a refusal, or an image of 10,093 bytes that `run` opens, by rules 8 and 15 in NOTES.md.
- Seen: exit code 0 and a report of 10,093 bytes. The file has 10,097, and `run` says `this isn't a
  table image`.

**3. A real ambiguity can be explained as only a limit of LALR(1).** Run `check` on this:

    job : "rough" outer "x" | "rough" inner "z" | "finish" outer "z" | "finish" inner "x"
        | "rough" outer "stop" | "rough" inner "stop" ;
    outer : NAME ;
    inner : NAME ;

- Right: the explanation shows that `rough a stop` has two parses, or else doesn't say that there's
  no doubt. SPEC.md asks for conflicts to be explained.
- Seen: one conflict, on `"x", "z", "stop"`. Its examples are for `"x"`, after `"rough" NAME` and
  after `"finish" NAME`. It ends `Neither place is in doubt by itself, but LALR(1) gives them one
  state. Write out separate rules for one of them.` But the first place is in doubt on `"stop"`.
  After taking that advice the grammar is still refused, and only then is the ambiguity shown.
- In small random grammars, 644 explanations ended that way. In 606 of them, canonical LR(1) has a
  conflict between the same two rules, on a token that's listed.

**4. With `--all`, 50 mistakes can make a job 36 times as slow.** Here the list is right-recursive.

    echo 'job : %empty | line job ; line : "cut" NUMBER NEWLINE | %error NEWLINE ;' > tmp/list
    lathe pack tmp/list -o tmp/list.image
    awk 'BEGIN { for (i = 1; i <= 8000000; i++) print (i % 160000 ? "cut" : "cat"), "1200.500" }' > tmp/job
    lathe run tmp/list.image tmp/job --all

- Right: about 0.4 s, which is what the mended job takes through a pipe. The owner asked that "a job
  of 100 MB with 50 scattered mistakes takes about as long as a good one does through a pipe"
  (1387dec). The sample grammar meets that.
- Seen: the right count of mistakes after 14 s. `full` takes 2.3 s.

### For the owner to decide
- **A grammar of 342 rules, with no conflict, can take 6 minutes to pack.** SPEC.md asks for
  seconds. This one has 18 cycles, each of which takes all but one of 18 words, in any order. It has
  2,359,622 states and an image of 118 MB, so no controller could use it, but there's no warning.
  `check` alone takes 33 s and 5 GB. With `n = 16`, `pack` takes 25 s. README.md warns only of slow
  runs.

      n = 18
      print("job :", " | ".join(f"c{i}" for i in range(n)), ";")
      for i in range(n):
          print(f'c{i} : "g{i}"', *(f'| "w{j}" c{i}' for j in range(n) if j != i), ";")

- **"Can never end" may name a rule that's right.** With `%empty |` taken out of the sample's
  `block`, on line 21, the only message is about `file`, on line 15.
- **A trace changes a string that has a tab in it.** The tab is shown as U+FFFD, like any control
  character. Neither README.md nor NOTES.md says so.
- **`pack` can exit with 2 after it has replaced the image,** if it can't print its report, as with
  `> /dev/full`. The new image is whole.

### What was tried
- Long jobs in languages other than the sample's: 570 jobs of 0.2 to 2.4 MB, for 285 random
  grammars. They had keywords with digits, literals of about 64 bytes, hundreds of reductions on one
  token, right recursion, and up to 150 slips. `run` and `full`, with and without `--trace`, gave
  the messages, traces and counts of a separate LALR(1) parser that was written for this review.
- 145,000 explanations of conflicts, from 23,000 grammars, against LR(1) items. Every example leads
  to its reductions, and every line number and list of tokens is right. Bug 3 is the only fault.
- 6,000 jobs in the sample's language with several slips at once, on neighbouring lines or on
  nearly all. Each slip that gives one message alone still gave just its own.
- Jobs from a terminal, a socket and non-blocking pipes, with the program stopped and continued.
  One, two and three cores. A slow reader of the trace. A job of 4.4 billion lines.
- Closed and full standard streams, and low limits on open files, the stack and a file's size.
  Odd file names, hard links, `..` after a link, and other ways to write `-o` and `--page`.
- The size and speed of grammars with 300 levels of operators, 150 optional words or 400 G-codes.
  Their images are 1% to 29% of the full tables, and the two that were given long jobs parsed over
  4 million tokens a second.
