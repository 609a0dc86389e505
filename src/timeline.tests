// These files were written at these minutes past two, in the hour that's repeated.
fn narrow_minutes(minutes: [Int]) -> List<List<Instant>> {
  var possible = List<List<Instant>>()
  for minute in minutes { possible.push([minute, minute + 60]) }
  narrow(possible, List.filled(minutes.size - 1, Gap {}))
}

test "a step back settles the files on both sides of it" {
  expect narrow_minutes([10, 50, 20, 40]) == [[10], [50], [80], [100]]
}

test "without a step back, every file keeps both times" {
  expect narrow_minutes([10, 20]) == [[10, 70], [20, 80]]
  expect narrow_minutes([30, 30]) == [[30, 90], [30, 90]]
}

test "two steps back are a dead end" { expect narrow_minutes([50, 30, 10]) fails DeadEnd { at: 2 } }

type Small = Int where 0 <= it <= 5
data Drawn { times: [Small; 2], least: Bool, most: Small? }

// Lists every timeline, the slow way.
fn all_timelines(possible: [List<Instant>], gaps: [Gap]) -> List<List<Instant>> {
  var timelines = List<List<Instant>>()
  for choices in 0..1 << possible.size {
    timeline = List.filled_by(possible.size, i => possible[i][(choices >> i) & 1])
    var fits = true
    for i, gap in gaps {
      elapsed = timeline[i + 1] - timeline[i]
      if elapsed < gap.least or elapsed > (gap.most else elapsed) { fits = false }
    }

    if fits { timelines.push(timeline) }
  }

  timelines
}

test "a time is kept exactly if some timeline has it" (first: Drawn, rest: List<Drawn>) {
  var possible: List<List<Instant>> = [[first.times[0], first.times[1]]], gaps = List<Gap>()
  for i, drawn in rest.first_items(6) {
    possible.push([drawn.times[0] + 2 * i, drawn.times[1] + 2 * i])
    gaps.push(Gap { least: if drawn.least { 2 } else { 0 }, most: drawn.most.map(n => n + 2) })
  }

  timelines = all_timelines(possible, gaps)
  if timelines.is_empty() {
    expect narrow(possible, gaps) fails DeadEnd { .. }
    return
  }

  for i, left in narrow(possible, gaps) {
    expect left == possible[i].filter(time => timelines.any(timeline => timeline[i] == time))
  }
}
