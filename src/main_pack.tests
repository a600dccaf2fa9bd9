// Tests of `pack`. The scripts in test/ try the places that a simulated disk doesn't have.
import server/scenarios {
  CommandResult, check_all_or_nothing, read_file, read_file_bytes, run_command, write_file,
}
import ./main { formulas, moves, pack_moves, refused, with_tool }

test "pack says how large the image is" with scenarios {
  report = """
    moves: 4 rules, 10 states, no conflicts
    image: 128 bytes, 98.5% of the full tables' 130

    """
  with_tool(() => {
    expect run_command("pack moves -o image") == CommandResult { stdout: report }
    expect (try read_file_bytes("image")).size == 128
  })
}

test "pack counts no conflict that precedence settles" with scenarios {
  report = """
    g: 8 rules, 15 states, no conflicts
    image: 147 bytes, 75.4% of the full tables' 195

    """
  with_tool(() => {
    write_file("g", formulas)
    expect run_command("pack g -o image") == CommandResult { stdout: report }
  })
}

// This packs to 126 bytes.
const stops = """
  job : %empty | job line ;
  line : "cut" "x" NUMBER NEWLINE | "stop" NEWLINE | %error NEWLINE ;
  """

test "--page fills the image out, and says how many pages it takes" with scenarios {
  (page, size, percent, pages) = each(
    (264, 264, "184.6", "1 page of 264 bytes, with 138 bytes"),
    (1_048_576, 1_048_576, "733269.9", "1 page of 1,048,576 bytes, with 1,048,450 bytes"),
    (1, 126, "88.1", "126 pages of 1 byte, with 0 bytes"),
    (125, 250, "174.8", "2 pages of 125 bytes, with 124 bytes"),
    (126, 126, "88.1", "1 page of 126 bytes, with 0 bytes"),
    (127, 127, "88.8", "1 page of 127 bytes, with 1 byte"),
  )
  report = """
    g: 5 rules, 11 states, no conflicts
    image: {size.with_commas()} bytes, {percent}% of the full tables' 143
    image: {pages} to spare

    """
  with_tool(() => {
    write_file("g", stops)
    expect run_command("pack g -o image --page {page}") == CommandResult { stdout: report }
    expect (try read_file_bytes("image")).size == size
  })
}

test "an image that's already a whole number of pages is saved as it is" with scenarios {
  page = each(1, 64, 128)
  with_tool(() => {
    unfilled = pack_moves()
    expect run_command("pack moves -o paged --page {page}").exit_code == 0
    expect read_file_bytes("paged") == unfilled
  })
}

test "run takes a filled image as it's saved, but not one that has lost its fill" with scenarios {
  page = each(127, 264, 1_048_576)
  steps = """
    reduce 1
    shift "cut"
    shift "x"
    shift NUMBER 12.5
    shift NEWLINE
    reduce 3
    reduce 2
    shift "stop"
    shift NEWLINE
    reduce 4
    reduce 2
    -: accepted, with 6 tokens and 5 reductions

    """
  messages = """
    -:1:5: found NUMBER 1, but expected "x"
    -:3:6: found NUMBER 2, but expected NEWLINE
    -: 2 mistakes
    """
  with_tool(() => {
    write_file("g", stops)
    expect run_command("pack g -o image --page {page}").exit_code == 0
    expect run_command("run image - --trace", input: "cut x 12.5\nstop\n")
      == CommandResult { stdout: steps }
    expect run_command("run image - --all", input: "cut 1\nstop\nstop 2\n") == refused(1, messages)

    filled = read_file_bytes("image") else panic("pack saves its image")
    for size in [126, page - 1] {
      write_file("image", filled[..size])
      expect run_command("run image missing") == refused(4, "image: the image is truncated")
    }
  })
}

test "a wrong page size is a wrong command, and nothing is saved" with scenarios {
  page = each("0", "1048577", "-256", "2.5", "4k", "99999999999999999999", "")
  with_tool(() => {
    run = run_command("pack moves -o image --page {page}")
    expect run.exit_code == 2 and run.stdout == "" and run.stderr.lines()[0].contains("--page")
    expect read_file_bytes("image") is none
  })
}

test "pack saves nothing for a grammar with conflicts, and never over the grammar" with scenarios {
  with_tool(() => {
    write_file("sums", `sum : NUMBER | sum "+" sum ;`)
    expect run_command("pack sums -o image") == run_command("check sums")
    expect read_file_bytes("image") is none
    expect run_command("pack moves -o ./moves") == refused(2, "./moves: this is the grammar itself")
    expect read_file("moves") == moves
  })
}

test "pack saves nothing for a grammar that could loop" with scenarios {
  with_tool(() => {
    write_file("g", "%left NAME\njob : gap job NUMBER | NAME ;\ngap : %empty %prec NAME ;\n")
    expect run_command("pack g -o image")
      == refused(3, "g:2: job can begin with itself after a part that may be empty")
    expect read_file_bytes("image") is none
  })
}

test "whatever fails, the image is the old one or the new one" with scenarios {
  with_tool(() => {
    _ = pack_moves()
    write_file("names", "job : NAME ;")
    write_file("job", "bar")
    check_all_or_nothing("pack names -o image", reads: ["run image job"])
  })
}
