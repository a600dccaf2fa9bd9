// Reads a job as it arrives. Its writer may pause for any time, so each line is parsed first.
must only panic explicitly

import io

// Reads until the job's buffer has a whole line. Returns false if the job ends before that.
pub fn wait_for_line(edit job: io.Reader) -> Bool {
  var searched = 0
  while not job.buffered()[searched..].has('\n') {
    searched = job.buffered().size
    if job.fill(searched + 1) <= searched { return false }
  }

  true
}
