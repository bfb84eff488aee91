part of flow

// If the marks are closed under the edges, a path that ends badly seeded ends in a marked step.
proof fn spoiling_follows_paths(
  steps: [Step],
  path: [Size],
  stream: Stream,
  doubted: Set<Site>,
  is_spoiled: [Bool],
) {
  require is_linked(steps), is_spoiled.size == steps.size
  claim if is_closed(steps, stream, doubted, is_spoiled)
      and is_path(steps, path)
      and path.last() is some(last)
      and not ends_well_seeded(steps, path, stream, doubted) {
    spoils(steps[last], stream, doubted, :strict)
      or (is_spoiled[last] and not steps[last].seeds(stream))
  }

  if path.size > 0 {
    spoiling_follows_paths(steps, path[..path.size - 1], stream, doubted, is_spoiled)
  }
}

spec fn is_closed(steps: [Step], stream: Stream, doubted: Set<Site>, is_spoiled: [Bool]) -> Bool {
  every at in 0..steps.size {
    if spoils(steps[at], stream, doubted, :strict)
        or (is_spoiled[at] and not steps[at].seeds(stream)) {
      every next in steps[at].next { is_spoiled[next] }
    }
  }
}

proof fn never_seeded(steps: [Step], path: [Size], stream: Stream, doubted: Set<Site>) {
  require stream is :shared(_), path.size > 0, every at in path { at < steps.size }
  require steps[path[0]].event is :start, every step in steps { not step.seeds(stream) }
  claim not ends_well_seeded(steps, path, stream, doubted)
}

proof fn stays_unsettled(steps: [Step], path: [Size], stream: Stream, doubted: Set<Site>) {
  require path.size > 0, every at in path { at < steps.size }
  require unsettles(steps[path[0]], stream)
  require every i in 1..path.size { not steps[path[i]].seeds(stream) }
  claim not ends_well_seeded(steps, path, stream, doubted)

  if path.size > 1 {
    stays_unsettled(steps, path[..path.size - 1], stream, doubted)
  }
}
