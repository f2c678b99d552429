// Follows each convention through a job, to find where a difference in it matters.
import ./commands { Roles }
import ./conventions { Agreement, Convention }
import ./jobs { Channel, End, Job, Step }
import ./nodes { Node, Route }
import ./routes { Network, NumberedRoute }

// Data carries a convention from a node to the step at the position `consumer`. A loop may have a
// trace for each pair of its rounds, through all those between, so a trace doesn't keep its route.
// `routes_of` finds the ones to be printed.
pub data Trace { convention: Convention, outlook: Outlook, source: Node, consumer: Size }

// What's known to happen, or all that can't be ruled out.
pub type Outlook = certain | possible

spec fn has_end(ends: [End], step: Int, outlook: Outlook) -> Bool {
  any end in ends {
    end.step == step and (outlook == :possible or not (end.may_be_unused or end.may_be_lost))
  }
}

spec fn relays(job: Job, convention: Convention, step: Int) -> Bool {
  0 <= step < job.steps.size
    and job.steps[step].listing is :listed(row)
    and row.roles.of(convention).relays
}

// The step reads the channel. If it only relays, that must be its standard input.
spec fn takes_in(
  job: Job,
  convention: Convention,
  outlook: Outlook,
  channel: Channel,
  step: Int,
) -> Bool {
  if relays(job, convention, step) {
    outlook == :possible and any end in channel.readers { end.step == step and end.descriptor == 0 }
  } else {
    has_end(channel.readers, step, outlook)
  }
}

// A step writes to one of the first `count` channels, or takes in one of those.
spec fn sends(
  job: Job,
  convention: Convention,
  outlook: Outlook,
  from: Node,
  to: Node,
  count: Int,
) -> Bool {
  limit = min(count, job.channels.size)
  match (from, to) {
    (:step(step), :channel(at)) => at < limit and has_end(job.channels[at].writers, step, outlook)
    (:channel(at), :step(step)) => {
      at < limit and takes_in(job, convention, outlook, job.channels[at], step)
    }
    else => false
  }
}

spec fn preserves(job: Job, convention: Convention, outlook: Outlook, node: Node) -> Bool {
  match node {
    :step(at) => {
      at < job.steps.size
        and (roles_of(job.steps[at], convention, outlook).preserves or relays(job, convention, at))
    }
    :channel(at) => at < job.channels.size
  }
}

// Data carries the convention along the route, from another node to a step that depends on it. A
// route alternates between steps and channels.
pub spec fn carries(job: Job, convention: Convention, outlook: Outlook, route: [Node]) -> Bool {
  if route.size == 0 { return false }
  goal = route[route.size - 1]
  route[0] != goal
    and goal is :step(consumer)
    and consumer < job.steps.size
    and roles_of(job.steps[consumer], convention, outlook).depends
    and every i in 1..route.size {
      sends(job, convention, outlook, route[i - 1], route[i], job.channels.size)
        and (route[i] == goal or preserves(job, convention, outlook, route[i]))
    }
}

pub spec fn Trace.may_follow(self, job: Job, route: [Node]) -> Bool {
  carries(job, @convention, @outlook, route)
    and route[0] == @source
    and route[route.size - 1] == :step(@consumer)
}

pub spec fn Trace.has_route(self, job: Job) -> Bool {
  any route: Route { @may_follow(job, route) }
}

// In each of these, the trace has a route, and whichever one is printed is of the right kind.
pub spec fn Trace.shows_mismatch(self, job: Job) -> Bool {
  @has_route(job) and every route: Route {
    if @may_follow(job, route) { is_mismatch(job, @convention, route) }
  }
}

pub spec fn Trace.shows_possible_mismatch(self, job: Job) -> Bool {
  @has_route(job) and every route: Route {
    if @may_follow(job, route) { may_be_mismatch(job, @convention, route) }
  }
}

pub spec fn Trace.shows_outside_input(self, job: Job) -> Bool {
  @has_route(job) and every route: Route {
    if @may_follow(job, route) { is_outside_input(job, @convention, route) }
  }
}

pub spec fn is_mismatch(job: Job, convention: Convention, route: [Node]) -> Bool {
  carries(job, convention, :certain, route)
    and (route[0], route[route.size - 1]) is (:step(producer), :step(consumer))
    and producer < job.steps.size
    and roles_of(job.steps[producer], convention, :certain).produces
    and agreement_of(job.steps[producer], job.steps[consumer], convention) == :different
}

pub spec fn may_be_mismatch(job: Job, convention: Convention, route: [Node]) -> Bool {
  carries(job, convention, :possible, route)
    and (route[0], route[route.size - 1]) is (:step(producer), :step(consumer))
    and producer < job.steps.size
    and roles_of(job.steps[producer], convention, :possible).produces
    and agreement_of(job.steps[producer], job.steps[consumer], convention) != :same
}

// The route begins at a channel with data that no step is known to have written, and ends at a step
// that's known to depend on the convention.
pub spec fn is_outside_input(job: Job, convention: Convention, route: [Node]) -> Bool {
  carries(job, convention, :possible, route)
    and (route[0], route[route.size - 1]) is (:channel(input), :step(consumer))
    and input < job.channels.size
    and job.channels[input].outside is not none
    and roles_of(job.steps[consumer], convention, :certain).depends
}

// Checks the definitions above against the harm that a shell can do. If it's between a producer and
// a consumer that differ, that's a possible mismatch, so the job is never called clean.
pub proof fn a_shell_hides_no_difference(
  job: Job,
  convention: Convention,
  into: Size,
  out_of: Size,
  producer: Size,
  shell: Size,
  consumer: Size,
) {
  require into < job.channels.size, out_of < job.channels.size
  require producer < job.steps.size,
    shell < job.steps.size,
    consumer < job.steps.size,
    producer != consumer
  require job.steps[producer].listing is :listed(row) and row.roles.of(convention).produces
  require job.steps[shell].listing is :listed(row) and row.roles.of(convention).relays
  require job.steps[consumer].listing is :listed(row) and row.roles.of(convention).depends
  require any end in job.channels[into].writers { end.step == producer }
  require any end in job.channels[into].readers { end.step == shell and end.descriptor == 0 }
  require any end in job.channels[out_of].writers { end.step == shell }
  require any end in job.channels[out_of].readers { end.step == consumer }
  require job.steps[producer].meaning(convention) != job.steps[consumer].meaning(convention)
  claim may_be_mismatch(job, convention, [
    :step(producer),
    :channel(into),
    :step(shell),
    :channel(out_of),
    :step(consumer),
  ])
}

// One of the traces is about this convention, and joins these two nodes.
pub spec fn is_traced(traces: [Trace], convention: Convention, from: Node, to: Node) -> Bool {
  any trace in traces {
    trace.convention == convention and trace.source == from and to == :step(trace.consumer)
  }
}

// Traces each producer to each step that depends on the convention and has another setting.
pub fn mismatches(job: Job) -> List<Trace> {
  claim every trace in result { trace.outlook == :certain and trace.shows_mismatch(job) }
  claim every convention: Convention {
    every route: Route {
      if is_mismatch(job, convention, route) {
        is_traced(result, convention, route[0], route[route.size - 1])
      }
    }
  }

  traces_in(job, :certain, (convention, node, consumer) => {
    node.step_in(job) is some(producer)
      and roles_of(producer, convention, :certain).produces
      and agreement_of(producer, job.steps[consumer], convention) == :different
  })
}

// Traces the mismatches that can't be ruled out, including the certain ones. The others involve an
// unknown command, a step that relays, a descriptor that may be unused, data that may be lost, or
// settings that can't be compared.
pub fn possible_mismatches(job: Job) -> List<Trace> {
  claim every trace in result { trace.shows_possible_mismatch(job) }
  claim every convention: Convention {
    every route: Route {
      if may_be_mismatch(job, convention, route) {
        is_traced(result, convention, route[0], route[route.size - 1])
      }
    }
  }

  traces_in(job, :possible, (convention, node, consumer) => {
    node.step_in(job) is some(producer)
      and roles_of(producer, convention, :possible).produces
      and agreement_of(producer, job.steps[consumer], convention) != :same
  })
}

// Traces each channel that's fed from outside the job to each step that's known to depend on it.
pub fn outside_inputs(job: Job) -> List<Trace> {
  claim every trace in result { trace.shows_outside_input(job) }
  claim every convention: Convention {
    every route: Route {
      if is_outside_input(job, convention, route) {
        is_traced(result, convention, route[0], route[route.size - 1])
      }
    }
  }

  traces_in(job, :possible, (convention, node, consumer) => {
    node.channel_in(job)?.outside is not none
      and roles_of(job.steps[consumer], convention, :certain).depends
  })
}

// `is_source` takes a convention, a node, and a step that depends on that convention.
fn traces_in(
  job: Job,
  outlook: Outlook,
  is_source: pure fn(Convention, Node, Size) -> Bool,
) -> List<Trace> {
  claim every trace in result {
    trace.outlook == outlook
      and trace.has_route(job)
      and is_source(trace.convention, trace.source, trace.consumer)
  }

  claim every convention: Convention {
    every route: Route {
      if carries(job, convention, outlook, route)
          and route[route.size - 1] is :step(goal)
          and is_source(convention, route[0], goal) {
        is_traced(result, convention, route[0], route[route.size - 1])
      }
    }
  }

  traces_of(job, :order, outlook, is_source)
    + traces_of(job, :encoding, outlook, is_source)
    + traces_of(job, :timezone, outlook, is_source)
}

fn traces_of(
  job: Job,
  convention: Convention,
  outlook: Outlook,
  is_source: pure fn(Convention, Node, Size) -> Bool,
) -> List<Trace> {
  claim every trace in result {
    trace.convention == convention
      and trace.outlook == outlook
      and trace.has_route(job)
      and is_source(convention, trace.source, trace.consumer)
  }

  claim every route: Route {
    if carries(job, convention, outlook, route)
        and route[route.size - 1] is :step(goal)
        and is_source(convention, route[0], goal) {
      is_traced(result, convention, route[0], route[route.size - 1])
    }
  }

  network = network_of(job, convention, outlook)
  var traces = List<Trace>()
  for consumer in 0..job.steps.size {
    invariant every trace in traces {
      trace.convention == convention
        and trace.outlook == outlook
        and trace.has_route(job)
        and is_source(convention, trace.source, trace.consumer)
    }

    invariant every route: Route {
      if carries(job, convention, outlook, route)
          and route[route.size - 1] is :step(goal)
          and goal < consumer
          and is_source(convention, route[0], goal) {
        is_traced(traces, convention, route[0], route[route.size - 1])
      }
    }

    if not roles_of(job.steps[consumer], convention, outlook).depends { continue }
    found = sources_of(
      job,
      convention,
      outlook,
      network,
      consumer,
      node => is_source(convention, node, consumer),
    )
    traces += found.map(source => Trace { convention, outlook, source, consumer })
  }

  traces
}

// Returns each node that's wanted and carries the convention to the consumer, nearest first.
fn sources_of(
  job: Job,
  convention: Convention,
  outlook: Outlook,
  network: Network,
  consumer: Size,
  is_wanted: pure fn(Node) -> Bool,
) -> List<Node> {
  proved require is_network_of(job, convention, outlook, network)
  proved require consumer < job.steps.size
    and roles_of(job.steps[consumer], convention, outlook).depends
  claim every source in result {
    is_wanted(source) and Trace { convention, outlook, source, consumer }.has_route(job)
  }

  claim every route: Route {
    if carries(job, convention, outlook, route)
        and route[route.size - 1] == :step(consumer)
        and is_wanted(route[0]) {
      result.has(route[0])
    }
  }

  found = network.sources_of(consumer, number => is_wanted(nodes.numbered(job, number)))

  // Each of the network's routes stands for one of the job's, and the other way around.
  prove every numbers: NumberedRoute {
    if network.is_route(numbers, consumer) and numbers[0] != consumer {
      source = nodes.numbered(job, numbers[0])
      Trace { convention, outlook, source, consumer }.has_route(job)
    }
  } by {
    trace = Trace { convention, outlook, source: nodes.numbered(job, numbers[0]), consumer }
    is_a_route(job, trace, numbers.map(number => nodes.numbered(job, number)))
  }

  prove every route: Route {
    if carries(job, convention, outlook, route) and route[route.size - 1] == :step(consumer) {
      network.has_route(route[0].number_in(job), consumer)
    }
  } by {
    is_numbered_route(network, route.map(node => node.number_in(job)), consumer)
  }

  found.map(number => nodes.numbered(job, number))
}

// These two show the prover which route it is that exists.
proof fn is_a_route(job: Job, trace: Trace, route: Route) {
  require trace.may_follow(job, route)
  claim trace.has_route(job)
}

proof fn is_numbered_route(network: Network, numbers: NumberedRoute, goal: Size) {
  require network.is_route(numbers, goal)
  claim network.has_route(numbers[0], goal)
}

spec fn are_routes_of(job: Job, traces: [Trace], routes: [Route]) -> Bool {
  every at in 0..min(traces.size, routes.size) {
    if traces[at].has_route(job) { traces[at].may_follow(job, routes[at]) }
  }
}

// Finds a shortest route for each trace. Traces in a row share a network if they can.
pub fn routes_of(job: Job, traces: [Trace]) -> List<Route> {
  claim result.size == traces.size and are_routes_of(job, traces, result)

  var routes = List<Route>()
  runs = traces.chunks_by(trace => (trace.convention, trace.outlook))
  for at, run in runs {
    invariant traces[routes.size..] == runs[at..].flat_map(each => each)
    invariant are_routes_of(job, traces, routes)

    routes += routes_in(job, run[0].convention, run[0].outlook, run)
  }

  routes
}

// Traces in a row that have one consumer share a search.
fn routes_in(job: Job, convention: Convention, outlook: Outlook, traces: [Trace]) -> List<Route> {
  proved require every trace in traces {
    trace.convention == convention and trace.outlook == outlook
  }

  claim result.size == traces.size and are_routes_of(job, traces, result)

  network = network_of(job, convention, outlook)
  var routes = List<Route>()
  runs = traces.chunks_by(trace => trace.consumer)
  for at, run in runs {
    invariant traces[routes.size..] == runs[at..].flat_map(each => each)
    invariant are_routes_of(job, traces, routes)

    found = network.routes_to(run[0].consumer, run.map(trace => trace.source.number_in(job)))
    routes += found.map(numbers => numbers.map(number => nodes.numbered(job, number)))
  }

  routes
}

pub fn agreement_of(a: Step, b: Step, convention: Convention) -> Agreement {
  spec given = a.meaning(convention)
  spec wanted = b.meaning(convention)
  claim (result == :same) == (given == wanted and given != :unknown)
  claim (result == :different) == (given.key() is some(x) and wanted.key() is some(y) and x != y)

  conventions.agreement(a.choice(convention).meaning, b.choice(convention).meaning)
}

// An unknown command has no role for certain, and may have any.
fn roles_of(step: Step, convention: Convention, outlook: Outlook) -> Roles {
  claim if step.listing is :listed(row) { result == row.roles.of(convention) }
  claim if step.listing is not :listed(_) and outlook == :possible {
    result == Roles { produces: true, preserves: true, depends: true }
  }

  claim if step.listing is not :listed(_) and outlook == :certain { result == Roles {} }

  if step.listing is :listed(row) { return row.roles.of(convention) }
  may = outlook == :possible
  Roles { produces: may, preserves: may, depends: may }
}

fn steps_at(ends: [End], outlook: Outlook) -> List<Size> {
  claim every step: Int {
    result.any(each => each == step) == has_end(ends, step, outlook)
  }

  ends.filter(end => outlook == :possible or end.is_certain()).map(end => end.step)
}

// A step that relays may or may not pass on its standard input, whoever writes it.
fn receivers_of(
  job: Job,
  convention: Convention,
  outlook: Outlook,
  channel: Channel,
) -> List<Size> {
  claim every step: Int {
    result.any(each => each == step) == takes_in(job, convention, outlook, channel, step)
  }

  ends = channel.readers.filter(end => {
    if roles_of(job.steps[end.step], convention, outlook).relays {
      outlook == :possible and end.descriptor == 0
    } else {
      outlook == :possible or end.is_certain()
    }
  })

  ends.map(end => end.step)
}

// The network has just the job's nodes, and the ways that the convention may go between them.
spec fn is_network_of(
  job: Job,
  convention: Convention,
  outlook: Outlook,
  network: Network,
) -> Bool {
  has_links(job, convention, outlook, network, job.channels.size) and every number: Size {
    network.lets_through(number) == preserves(job, convention, outlook, nodes.numbered(job, number))
  }
}

// It has the links of the first `count` channels, and no others.
spec fn has_links(
  job: Job,
  convention: Convention,
  outlook: Outlook,
  network: Network,
  count: Int,
) -> Bool {
  every from: Size {
    every to: Size {
      network.feeds(from, to) == sends(
        job,
        convention,
        outlook,
        nodes.numbered(job, from),
        nodes.numbered(job, to),
        count,
      )
    }
  }
}

fn network_of(job: Job, convention: Convention, outlook: Outlook) -> Network {
  claim is_network_of(job, convention, outlook, result)

  passes = List.filled_by(job.steps.size + job.channels.size, number => {
    step = nodes.numbered(job, number).step_in(job) else return true
    roles = roles_of(step, convention, outlook)
    roles.preserves or roles.relays
  })

  var network = Network { feeders: List.filled(passes.size, List<Size>()), passes }
  for index, channel in job.channels {
    invariant has_links(job, convention, outlook, network, index)

    network.add_hub(
      Node.channel(index).number_in(job),
      steps_at(channel.writers, outlook),
      receivers_of(job, convention, outlook, channel),
    )
  }

  network
}
