type Step = push(Level) | pop

test "a frontier agrees with a list that's searched for its first best pixel" (steps: List<Step>) {
  var frontier = Frontier(), model = List<(Int, Level)>()
  for pixel, step in steps + List.filled(steps.size, Step.pop) {
    if step is :push(level) {
      frontier.push(pixel, level)
      model.push((pixel, level))
    } else {
      best = model.find_where(a => model.all(b => a.1 >= b.1))
      expect frontier.pop() == best.map(at => model[at].0)
      if best is some(at) { _ = model.remove(at) }
    }
  }
}
