# Reviews

## 2027-01-07, of db24f71
No wrong verdict, wrong trace, panic or lost data was found. There are two lesser bugs.

### Bugs, worst first
**1. Refusing a grammar of 492 rules can take two minutes.** This script adds 150 random rules to
the sample. Run it from the project's top, with its output to `tmp/slow.grammar`.

    import random, re
    r = random.Random(156)
    text = open("examples/lathe.grammar").read()
    names = re.findall(r"(?<!\S)[a-z_]+(?!\S)", re.sub(r"(?m)#.*|^%.*|negation", "", text))
    print(text)
    for _ in range(150):
        print(r.choice(names), ":", *r.choices(names, k=r.randrange(4)) or ["%empty"], ";")

- Right: `lathe check tmp/slow.grammar` refuses it in seconds. SPEC.md asks for seconds at several
  hundred rules, and the owner called 33 s for 600 tangled rules a fault (fc0963d). README.md
  doesn't warn of this kind of slowness. With seed 1, it takes 0.35 s.
- Seen: nothing for 125 s on an idle machine, and then the right last line, `812 conflicts, of which
  the first 20 are explained`. Seeds 15 and 73 each take about 100 s of processor time.
- It takes a badly tangled grammar. About 1 seed in 50 took over 8 s, and no grammar with 30 added
  rules or fewer took over 3 s.

**2. `pack` won't save to a pipe, unless that's standard error.** In bash:

    lathe pack examples/lathe.grammar -o >(wc -c)

- Right: 10,093 bytes go down the pipe, since README.md says that `pack` saves "anywhere but to
  standard output", and NOTES.md's other exceptions don't include pipes. If pipes aren't meant to
  work, README.md is what's wrong.
- Seen: exit code 2, with `it's a pipe, a socket or a device that can't be used here`. A named pipe
  and `-o /dev/fd/3` are refused too, though `-o /dev/stderr` into a pipe works. Nothing is lost.

### For the owner to decide
Each of these was tried, and is as README.md or NOTES.md says, or isn't ruled out by them.
- **Precedence can rule out a job with no warning.** This packs with "no conflicts", and then
  rejects `cut x by 1`. Its second rule can never be used.

      %left "x"
      job : "cut" mode "x" NUMBER | "cut" "x" "by" NUMBER ;
      mode : %empty %prec "x" | "fast" ;

- **A job that's overwritten in place during a run can be accepted.** `???` was written over line 5
  of a long job that was being traced. That run exited with 0, and the next one rejected the file.
- **A lone carriage return doesn't end a comment.** With `j : %empty | j "cut" NUMBER ";" ;`, the
  job `# part 1\rcut oops;\r` is accepted, with 0 tokens. CRLF works. A byte order mark is refused,
  and in a grammar it gets only `1:1: expected the name of a rule`.
- **A filled image ends with its checksum, and not with 0xFF.** One with a byte of 0xFF added is
  refused, as a dump of a larger flash would be. See the open question in NOTES.md.
- **An altered image runs if its checksum is made right.** One was made to expect `coolant blood`.
- **With `--all`, one slip can give several messages.** Leaving `wait` off `wait for input 1 on`
  makes it a `for` line, so `end job` is blamed too. A bad setting that begins with `tool` gets the
  later settings blamed.
- **Two kinds of run don't end in practice.** 40 levels of `a0 : a1 a1 ;` over an empty rule pack at
  once, but a job of one token was still going after 10 s. With `--all`, an endless bad job can be
  skipped for ever, as `yes` is by `s : "x" | %error "x" ;`.

### What was tried
- A separate LALR(1) builder, tokeniser and recovering parser, written in Python for this review.
  It agreed on the count of conflicts in 2,400 random grammars. On 880 without any, some with over
  255 terminals, it agreed on the count of states and on 2,700 jobs' verdicts, messages and traces.
  Each job went through `run` and `full`, with and without `--all` and `--trace`, by file or pipe.
- The same for 100 jobs of up to 10 MB in the sample's language, with deep nests, long lines, `#` in
  strings, and mistakes near where pieces are cut. Also 9,150 one-word slips, with `--all`.
- 11,000 damaged or tangled grammars, and 3,000 forged images with right checksums. None panicked.
- 40,000 keywords, 900 operators, a chain of 20,000 rules, nests 2 million deep, a line of 200 MB.
- `--page` at its limits, around the image's size, and with bad numbers. Filled images cut short.
  Saving through links and descriptors, to a full disk, and 20 times at once.
- Jobs that were cut short or replaced during a run, pipes held open after a mistake, standard input
  that was partly read, and a trace fed back in as a job.
