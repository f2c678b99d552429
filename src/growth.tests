// How the memory for a brief report grows with the rounds of a loop that passes a file on.
import sim
import ./drawn_jobs { Command, Setting }
import ./findings
import ./jobs { Descriptor, Job }
import ./report
import ./sample_jobs { process, reads, writes }
import ./sample_looks { watched }

// Each round runs this pipeline on a file of its own. The middle step also reads the total so far,
// and the last one writes the next total.
type Body = List<(Command, Setting)> where 1 <= it.size <= 3

fn running_total(body: Body, rounds: Int) -> Job {
  watched(List.filled_by(rounds, round => {
    total = 10 * round
    List.filled_by(body.size, at => {
      var open: List<Descriptor> = [
        if at == 0 { reads(0, total + 5, :file) } else { reads(0, total + at) },
        if at == body.size - 1 { writes(1, total + 10, :file) } else { writes(1, total + at + 1) },
      ]

      if at == body.size / 2 { open.push(reads(3, total, :file)) }
      process(total + at + 1, body[at].0.name, body[at].1.name, open)
    })
  }))
}

// All that's allocated, which the peak can't exceed.
fn bytes_to_report_on(job: Job) -> Int {
  sim.bytes_allocated(() => { _ = report.text_of(job, findings.examine(job), :brief) })
}

// Each round may have a finding with each earlier one, so four times the rounds may need 16 times
// the memory. If a finding's own size grew with the rounds, they'd need up to 64 times.
fn check_growth(body: Body) {
  (few, many) = (running_total(body, 30), running_total(body, 120))
  expect bytes_to_report_on(many) < 20 * bytes_to_report_on(few)
}

test "a running total's memory grows no faster than its findings can" (body: Body) {
  check_growth(body)
}

test "memory grows no faster than a loop's mismatches, possible ones or files that aren't checked" {
  check_growth(
    each(
      [(:sort, :first), (:cat, :first), (:merge, :second)],
      [(:date, :first), (:mystery, :second)],
      [(:cat, :first), (:cat, :first), (:merge, :first)],
    )
  )
}
