# Notes

## Rules that always hold
1. The image and the full tables accept the same jobs, with the same parses, and stop a bad job at
   the same token. With `--all`, they give exactly the same messages, trace and exit code. An
   image's fill changes no verdict, message or trace.
2. The tables accept the jobs that the grammar describes and no others, apart from those that its
   precedence declarations rule out.
3. No conflict is settled silently. A grammar with any conflict that precedence doesn't settle,
   whether it's explained or only counted, is refused and never gives an image. All that an
   explanation says is true of the grammar.
4. An image that's cut short, even in its fill, or that fails its checksum, is refused before any of
   a job is read.
5. No image, even a forged one, and no job can crash the controller or its recovery, short of a line
   or a nesting that's larger than memory. Only an endless job may keep them going, and without
   `--all` only one with no mistake in it.
6. A job gets the same messages, trace and exit code however its bytes are split up or delayed.
   Without `--all`, it's stopped at its first mistake, whatever follows that line.
7. `--all` never changes whether a job is accepted, or its first message, or a good job's trace.
   Each further message is about a later token than the one before.
8. However its place is named, `pack` replaces an image whole or not at all. It exits with 0 only if
   what it saved is exactly the image, which `run` opens, and has the size that it reports. With
   `--page N`, that's the smallest multiple of N that holds the image.
9. The image is only read in place. The simulator may remember lines, in bounded memory, so long as
   no answer changes.

## Other rules
These are the ones that neither SPEC.md nor README.md gives.

Grammars:
- Two reductions on one token are always a conflict, whatever their precedences.
- A rule, or a pair of rules, that's in conflict in many states is explained and counted once.
  Conflicts are in the order of the first state that has each, which decides the 20 to explain.
- A grammar is refused if a nonterminal can't be reached or can never end. So is one in which a
  nonterminal can consist of just itself, or begin with itself after an empty part, even if
  precedence settles its conflicts, because default reductions could then loop.
- Among names that can never end, one needs another if the other is in one of its rules, or is
  needed by one that is. The message is about the first that's needed in turn by every name that it
  needs, and gives its first rule's line.
- Precedence can rule out jobs that the rules allow, and there's no warning of that.
- A literal can't contain `#` or `"`. One that's only in a precedence line isn't a token.
- `%error` can be in a precedence line or follow `%prec`, and it counts as a rule's last token.

Jobs:
- Keywords are reserved and case-sensitive. A word runs on through digits, so `x10` is one NAME.
- Of the punctuation literals that match, the longest wins. A number has no sign or exponent, and a
  string has no escapes.
- If the grammar uses NEWLINE, every line ends with one, even a blank line, a comment or a last line
  with no line break. Otherwise line breaks are blanks.
- A character that begins no token stops the job there, like any other bad token.
- A message's column counts bytes.
- No message lists `%error` as expected. Where only it could come, the message ends `but expected
  nothing`. Where not even it could, that goes on `that the grammar's precedences allow`.
- Without `--all`, a rejected job's trace from the image may end with more reductions than the full
  tables make.

Reading a job:
- A job is parsed as it's read, so only a line has to fit in memory, and it can nest as deeply as
  memory allows.
- A job isn't read far past the line where it's stopped or given up on, which may cut off a pipe's
  writer. A good job is accepted only when its input ends. Until then its trace may be held back.
- If a read fails or the image proves malformed partway through a job, some of the trace and the
  messages may already have been printed. That refusal and its exit code come in place of the
  verdict or the count of mistakes.
- A job file of more than 2^56 bytes, which only a sparse one can be, is refused as too large.
- A job file that's found to have shrunk during a run is refused as busy. Other changes to it
  aren't noticed, so replace a job by renaming.

Recovery, with `--all`:
- A token "can come next" if, after its reductions, it's shifted or the job is accepted. Reductions
  on any other token are undone, and aren't traced.
- Symbols are popped from the stack as it was just after the last shift. Skipping begins with the
  bad token, and the token after the one that ends it may be a new mistake.
- A job "ends too soon" if skipping reaches its end, and that can't come next. With no `%error` in
  the grammar, no number of pops will do, so it gives up at the first mistake.
- The last line, which counts the mistakes, goes to standard error.
- A trace has `pop N` even for 0, the reductions before `shift %error`, and no `skip` for the job's
  end. It has none of recovery's steps for the 100th mistake, or if no pops will do.
- In the sample grammar, a bad `else` line may have been meant as `else if`, so another `else` can
  follow it. A profile with a bad first line needs no segments.

Images:
- An image with bytes after its end is refused, even bytes of 0xFF, so only `pack` can fill one.
  No file is read far past the size in its header, or past a header that isn't an image's.
- The header gives the filled size, and a `run` from before `--page` refuses a filled image as
  malformed.
- `--page +5` and `--page 007` mean 5 and 7.
- An image with a correct checksum and impossible tables is refused when that shows. The checksum
  guards against accidents, and not against forgery.
- The full tables' size counts each cell in the fewest whole bytes that hold any action. The image's
  includes the keywords and the frame, so for a tiny grammar it can be the larger.
- `pack` can exit with 2 after it has saved the whole image, if it can't print its report.
