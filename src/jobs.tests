import ./sample_jobs { job_of, pipeline, process, reads, reads_and_writes, writes }

fn steps_of(ends: [End]) -> List<Size> { ends.map(end => end.step) }

test "a pipe joins its writer to its reader" {
  job = pipeline([("sort", "C"), ("mystery", "C")])
  expect job.channels[0] == Channel {
    file: FileId { device: 1, inode: 1 },
    name: "pipe:[1]",
    kind: :pipe,
    writers: [End { step: 0, descriptor: 1, may_be_unused: false }],
    readers: [End { step: 1, descriptor: 0, may_be_unused: false }],
  }

  expect job.steps.map(step => step.listing.row()?.title()) == [some("sort"), none]
}

test "a file is the same by its device and inode, and not by its name" {
  renamed = Descriptor { ..reads(3, 7, :file), name: "another name" }
  elsewhere = Descriptor { ..reads(3, 7, :file), file: FileId { device: 2, inode: 7 } }
  job = job_of([
    process(1, "sort", "C", [writes(1, 7, :file)]),
    process(2, "join", "C", [renamed]),
    process(3, "join", "C", [elsewhere]),
  ])
  expect job.channels.map(channel => steps_of(channel.readers)) == [[1], [2]]
  expect job.channels.map(channel => channel.is_fed_from_outside()) == [false, true]
  expect job.channels.map(channel => channel.outside) == [none, some(:input_file)]
}

test "a standard stream that's open both ways has its usual direction" {
  job = job_of(List.filled_by(4, fd => process(fd + 1, "cat", "C", [reads_and_writes(fd, 7)])))
  expect steps_of(job.channels[0].readers) == [0, 3]
  expect steps_of(job.channels[0].writers) == [1, 2, 3]
}

test "a reader doesn't feed itself through one descriptor" {
  fifo = job_of([process(1, "cat", "C", [reads_and_writes(3, 7)])])
  expect fifo.channels[0].is_fed_from_outside()
  own_pipe = job_of([process(1, "cat", "C", [reads(3, 7), writes(4, 7)])])
  expect not own_pipe.channels[0].is_fed_from_outside()
}

test "two steps that hold one socket don't feed each other" {
  job = job_of([
    process(1, "sort", "C", [reads_and_writes(1, 7, :socket)]),
    process(2, "join", "C", [reads_and_writes(0, 7, :socket)]),
  ])
  expect job.channels[0].is_fed_from_outside()
}

test "an inherited descriptor may be unused, unless it's standard or an argument names it" {
  child = Process {
    ..process(2, "join", "C", [reads(0, 7), reads(6, 7), reads(63, 7), reads(5, 7)]),
    parent: 1,
    arguments: ["/dev/fd/63"],
  }

  job = job_of([child, process(1, "sh", "C", [reads(0, 7), reads(6, 7), reads(63, 7)])])
  expect job.channels[0].readers.filter(end => end.may_be_unused)
    == [End { step: 0, descriptor: 6, may_be_unused: true }]
}

test "a writer that may be unused doesn't account for what's read" {
  unused = End { step: 0, descriptor: 5, may_be_unused: true }
  reader = End { step: 1, descriptor: 0, may_be_unused: false }
  file = FileId { device: 1, inode: 7 }
  expect Channel {
    file,
    name: "",
    kind: :pipe,
    writers: [unused],
    readers: [reader],
  }.is_fed_from_outside()
}
