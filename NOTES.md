# Notes

## Open questions
- Is "Neither place is in doubt by itself" too broad? As the ticket says, it's about that conflict's
  two rules and the tokens that it lists. One of the places can still be in doubt with a shift or a
  third rule, which is then counted as a conflict of its own.

## Rules that always hold
1. The controller accepts a job from the image exactly when the full tables accept it, and with the
   same parse.
2. A bad job is stopped at the same token by the image and by the full tables.
3. The tables accept the jobs that the grammar describes and no others, apart from those that its
   precedence declarations rule out.
4. No conflict is settled silently. A grammar with any conflict that precedence doesn't settle,
   whether it's explained or only counted, is refused and never gives an image.
5. An image that's cut short, or that fails its checksum, is refused before any of a job is read.
   Its fill counts as part of it.
6. No image and no job can crash the controller, short of a line or a nesting that's larger than
   memory. Only an endless job may keep the controller going, and without `--all` only one with no
   mistake in it. No image, even a forged one, makes recovery crash or loop.
7. Without `--all`, a bad job is stopped at its first mistake, with the same message and trace,
   however its bytes are split up or delayed, and whatever follows that line.
8. However its place is named, `pack` replaces an image whole or not at all. It exits with 0 only if
   what it saved is exactly the image, which `run` opens.
9. The image is only read in place. The simulator may remember lines, in bounded memory, so long as
   no answer changes.
10. With `--all`, the image and the full tables give exactly the same messages, trace and exit code,
    however the job's bytes arrive.
11. `--all` never changes whether a job is accepted, or its first message, or a good job's trace.
12. Each message is about a later token than the one before.
13. Images from before `%error` still run, and a grammar without it packs to the bytes that it did.
14. A filled image gives every job the same verdict, messages and trace as the unfilled one.
15. A saved image has exactly the size that `pack` reports. With `--page N`, that's the smallest
    multiple of N that holds it. Without it, there's no fill.
16. All that a conflict's explanation says is true of the grammar.

## Other rules
Grammars:
- Two reductions on one token are always a conflict, whatever their precedences.
- A rule, or a pair of rules, that's in conflict in many states is explained and counted once.
- Conflicts are in the order of the first state that has each. That decides which 20 are explained.
- A grammar is refused if a nonterminal can't be reached or can never end. So is one in which a
  nonterminal can consist of just itself, or begin with itself after an empty part, even if
  precedence settles its conflicts, because default reductions could then loop.
- Among names that can never end, one needs another if the other is in one of its rules, or is
  needed by one that is. The message is about the first that's needed in turn by every name that it
  needs, and gives its first rule's line.
- No grammar is refused for being costly.
- Precedence can rule out jobs that the rules allow, and there's no warning of that.
- A literal can't contain `#` or `"`. One that's only in a precedence line isn't a token.
- `%error` is a token that no job contains. It can be in a precedence line or follow `%prec`, and it
  counts as a rule's last token.

Jobs:
- Keywords are reserved and case-sensitive. A word runs on through digits, so `x10` is one NAME.
- Of the punctuation literals that match, the longest wins. A number has no sign or exponent, and a
  string has no escapes.
- If the grammar uses NEWLINE, every line ends with one, even a blank line, a comment or a last line
  with no line break. Otherwise line breaks are blanks.
- A character that begins no token stops the job there, like any other bad token.
- Columns count bytes. A job is parsed as it's read, so only a line has to fit in memory, and it can
  nest as deeply as memory allows.
- A job file of more than 2^56 bytes, which only a sparse one can be, is refused as too large.
- A piped job's mistake is reported once its line has arrived, with its line break. Stopping there,
  or giving up, may cut its writer off. A good job is accepted only when its input ends. Until then
  its trace may be held back.
- A file isn't read far past the mistake that stops it. If a read fails partway through a job, part
  of the trace may already have been printed.
- No message lists `%error` as expected. Where only it could come, the message ends `but expected
  nothing`. Where not even it could, that goes on `that the grammar's precedences allow`.
- A job file that's found to have shrunk during a run is refused as busy. Other changes to it
  aren't noticed, so replace a job by renaming.
- Without `--all`, a rejected job's trace from the image may end with more reductions than the full
  tables make.

Recovery, with `--all`:
- A token "can come next" if, after its reductions, it's shifted or the job is accepted. Reductions
  on any other token are undone, and aren't traced.
- After each message, the fewest symbols are popped that let `%error` come next, from the stack as
  it was just after the last shift, and `%error` is shifted. Then tokens are skipped, beginning with
  the bad one, until one can come next. The token after that may be a new mistake.
- It gives up at the 100th message, if no number of pops will do, or if it skips to the job's end
  and that can't come next. So with no `%error` in the grammar, it gives up at the first mistake.
- A bad job's last line is `JOB: 3 mistakes` or `JOB: gave up after 3 mistakes`, on standard error,
  and the exit code is 1. If a read fails or the image proves malformed after some messages, that
  refusal and its exit code come in place of the count.
- A trace has `pop N`, even for 0, the reductions and `shift %error`, and then `skip TOKEN` for each
  skipped token but the end. It has none of these for the 100th mistake, or if no pops will do.
- In the sample grammar, rules 1 to 330 keep their numbers. A bad `else` line may have been meant as
  `else if`, so another `else` can follow it. A profile with a bad first line needs no segments.

Images:
- An image with bytes after its end is refused too, even bytes of 0xFF, so only `pack` can fill one.
  No file is read far past the size in its header, or past a header that isn't an image's.
- The fill comes just before the checksum, and the header gives the filled size. So a `run` from
  before `--page` refuses a filled image as malformed.
- `--page +5` and `--page 007` mean 5 and 7.
- An image that's already a whole number of pages is the same with `--page` as without.
- An image with a correct checksum and impossible tables is refused when that shows, which may be
  partway through a job. The checksum guards against accidents, and not against forgery.
- An image has no names for rules or nonterminals, so a trace gives rules by number.
- The full tables' size counts each cell in the fewest whole bytes that hold any action. The image's
  includes the keywords and the frame, so for a tiny grammar it can be the larger.
- `pack` can exit with 2 after it has saved the whole image, if it can't print its report.
