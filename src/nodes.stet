// The places in a job that data passes through.
import ./jobs { Channel, Job, Step }

// A step or a channel, by its position in the job.
pub type Node = step(Size) | channel(Size)

// The nodes that data visits, in order.
pub type Route = List<Node>

pub fn Node.step_in(self, job: Job) -> read Step? {
  if self is :step(at) { job.steps[at] } else { none }
}

pub fn Node.channel_in(self, job: Job) -> read Channel? {
  if self is :channel(at) { job.channels[at] } else { none }
}

// A network only knows nodes by number. The steps come first, and the channels after them.
pub fn Node.number_in(self, job: Job) -> Size {
  match self {
    :step(at) => at
    :channel(at) => job.steps.size + at
  }
}

pub fn numbered(job: Job, number: Size) -> Node {
  if number < job.steps.size { :step(number) } else { :channel(number - job.steps.size) }
}
