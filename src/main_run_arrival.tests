// Tests of `run` and `full` on jobs that arrive in bursts, or that change while they're read.
import random
import sim
import tasks
import server/scenarios { CommandResult, HostProcess, run_command, start_command, write_file }
import ./job_reader
import ./main { each_parser, pack_moves, passes, refused, with_tool }
import ./random_jobs { any_edited_job, blocks, free_blocks }

test "a piped job is stopped at its mistake, while the pipe is still open" with scenarios {
  command = "{each_parser()} -{each("", " --trace")}"
  with_tool(() => {
    _ = pack_moves()
    lathe = start_command(command)
    lathe.type_text("cut z 1\ncut x 2\n")
    expect lathe.wait_for_exit(1s) == 1
    expect lathe.stderr() == `-:2:5: found "x", but expected "z"` + "\n"
  })
}

// Returns the size of a job up to the break after the line that a message names, if there is one.
fn size_through_mistake(job: Str, message: Str) -> Int? {
  line = try (try message.split(':').get(1)).to_int()
  lines = job.split('\n').list()
  if line < lines.size { lines[..line].sum(text => text.size + 1) } else { none }
}

// Sends the bytes in bursts of any size, with pauses between some of them.
fn dribble(edit rng: random.Rng, lathe: HostProcess, bytes: [u8]) {
  var at = 0
  while at < bytes.size {
    burst = bytes[at..].first_items(rng.between(1, [3, 100, bytes.size][rng.below(3)]))
    lathe.type_bytes(burst)
    at += burst.size
    if rng.chance(0.7) { _ = tasks.sleep(1s) }
  }
}

test "however a job arrives, it gets a file's answer as soon as that's known" (
  seed: u64,
  is_traced: Bool,
) with scenarios {
  set_time_limit(120s)
  var rng = random.new(seed)
  job = any_edited_job(edit rng)
  command = "{["full moves", "run image"][rng.below(2)]} {if is_traced { "--trace" } else { "" }}"
  with_tool(() => {
    write_file("moves", [blocks, free_blocks][rng.below(2)])
    _ = pack_moves()
    write_file("saved", job)
    from_file = run_command("{command} saved")

    lathe = start_command("{command} -")
    if size_through_mistake(job, from_file.stderr) is some(size) {
      dribble(edit rng, lathe, job.bytes[..size - 1])
      lathe.type_text(["\n", "\ncut 1", "\n?\n", job[size - 1..]][rng.below(4)])
    } else {
      dribble(edit rng, lathe, job)
      expect lathe.wait_for_exit(1m) is none
      lathe.close_input()
    }

    expect lathe.wait_for_exit(1s) == from_file.exit_code
    expect lathe.stdout() == from_file.stdout.replace("saved:", "-:")
    expect lathe.stderr() == from_file.stderr.replace("saved:", "-:")
  })
}

test "a piped job's last line needs no line break, and its end can be its mistake" with scenarios {
  steps = """
    reduce 1
    shift "cut"
    shift "x"
    shift NUMBER 1
    shift NEWLINE
    reduce 2
    shift "cut"

    """
  with_tool(() => {
    write_file(
      "g",
      `job : %empty | job "cut" "x" NUMBER NEWLINE | job "pass" NEWLINE job "end" NEWLINE ;`,
    )
    expect run_command("full g - --trace", input: "cut x 1\ncut 2\ncut x 3\n")
      == CommandResult { ..refused(1, `-:2:5: found NUMBER 2, but expected "x"`), stdout: steps }
    expect run_command("full g -", input: "cut x 1\npass\ncut x 2.5\nend")
      == CommandResult { stdout: "-: accepted, with 12 tokens and 5 reductions\n" }
    expect run_command("full g -", input: "pass\ncut x 1\n")
      == refused(1, `-:3:1: found the end of the job, but expected "cut", "pass" or "end"`)
  })
}

test "--all prints each message once its line has arrived, and gives up without waiting"
    with scenarios {
  command = "{each_parser()} - --all{each("", " --trace")}"
  with_tool(() => {
    write_file("moves", passes)
    _ = pack_moves()
    lathe = start_command(command)
    var messages = ""
    for count in 1..=100 {
      expect lathe.wait_for_exit(1s) is none
      expect lathe.stderr() == messages
      lathe.type_text("cut x 1\ncut 2\n")
      messages.add("-:{2 * count}:5: found NUMBER 2, but expected \"x\"\n")
    }

    expect lathe.wait_for_exit(1s) == 1
    expect lathe.stderr() == "{messages}-: gave up after 100 mistakes\n"
  })
}

test "with --all, the image gives the full tables' answer however a job arrives" (
  seed: u64,
  is_traced: Bool,
) with scenarios {
  set_time_limit(120s)
  var rng = random.new(seed)
  job = any_edited_job(edit rng) + any_edited_job(edit rng)
  options = if is_traced { "--all --trace" } else { "--all" }
  grammars = [blocks + "statement : %error ;", free_blocks + `job : job %error "cut" numbers ;`]
  with_tool(() => {
    write_file("moves", grammars[rng.below(2)])
    _ = pack_moves()
    write_file("saved", job)
    from_file = run_command("full moves saved {options}")

    lathe = start_command("run image - {options}")
    dribble(edit rng, lathe, job)
    lathe.close_input()
    expect lathe.wait_for_exit(1s) == from_file.exit_code
    expect lathe.stdout() == from_file.stdout.replace("saved:", "-:")
    expect lathe.stderr() == from_file.stderr.replace("saved:", "-:")
  })
}

// This is large enough to be skimmed, and has few tokens for its size.
fn long_job() -> Text {
  "cut z 1  # {"-".repeat(1000)}\n".repeat(job_reader.min_size_to_skim / 1000)
}

test "a long job that's emptied while it's being read isn't accepted" with scenarios {
  with_tool(() => {
    _ = pack_moves()
    write_file("job", long_job())
    (run, _) = sim.pause_at_file_operation(
      15,
      1m,
      () => run_command("run image job"),
      _ => write_file("job", ""),
    )

    expect run == refused(2, `lathe: "job": it's busy`)
  })
}

test "whenever a job is cut short, the verdict is on the job before or after, or there's none"
    with scenarios {
  set_time_limit(120s)
  job = long_job()
  command = "run image job{each("", " --trace")}"
  cut = job.first_bytes(each(0, job.size / 4))
  with_tool(() => {
    _ = pack_moves()
    right_answers = [cut, job].map(text => {
      write_file("job", text)
      run_command(command)
    })

    var operation = 0
    loop {
      operation += 1
      write_file("job", job)
      (run, paused) = sim.pause_at_file_operation(
        operation,
        1m,
        () => run_command(command),
        _ => write_file("job", cut),
      )

      is_refused = run.exit_code == 2 and run.stderr == `lathe: "job": it's busy` + "\n"
      expect right_answers.has(run) or is_refused
      if paused is none { return }
    }
  })
}
