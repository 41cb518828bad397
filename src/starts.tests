import ./puzzle { Recipe }

// A slow model of the rules for a start. Keep it apart from the code that it checks, with which it
// shares only the list of crossings and the key's colors.
fn colors_at(crossing: Crossing, colors: [Color?]) -> Colors {
  [colors[crossing.over], colors[crossing.under_in], colors[crossing.under_out]]
}

fn is_clash(colors: [Color?]) -> Bool {
  not colors.has(none) and Color.all.count(color => colors.has(color)) == 2
}

// Makes forced steps in a random order, until there are none.
fn pupil(crossings: [Crossing], start: [Color?], edit rng: Rng) -> Colors {
  var colors = copy start
  loop {
    offered = crossings.filter_map(crossing => {
      blanks =
        [crossing.over, crossing.under_in, crossing.under_out].filter(it => colors[it] is none)
      first = try blanks.first()
      if blanks.all(it => it == first) { (crossing, first) } else { none }
    })

    (crossing, strand) = rng.choice(offered) else return colors
    for color in Color.all {
      colors[strand] = color
      if not is_clash(colors_at(crossing, colors)) { break }
    }
  }
}

fn tally(start: [Color?]) -> List<Int> { start.filter_map(it => it).map(it => Int(it)).sorted() }

// Every way to color some of the strands.
fn all_starts(strands: Size, colored: Size) -> List<Colors> {
  if colored == 0 { return [List.filled(strands, none)] }
  if strands == 0 { return [] }

  var found = all_starts(strands - 1, colored).map(start => start + [none])
  for start in all_starts(strands - 1, colored - 1) {
    for color in Color.all { found.push(start + [some(color)]) }
  }

  found
}

fn meets_the_rules(posed: Exercise, start: [Color?], edit rng: Rng) -> Bool {
  end = pupil(posed.crossings, start, edit rng)
  Set.of(tally(start)).size >= 2
    and posed.crossings.all(crossing => colors_at(crossing, start).has(none))
    and not end.has(none)
    and (not posed.solved.is_knotted() or key_colors(posed.solved) == end)
}

fn is_enough(exercises: [Exercise], size: Size, edit rng: Rng) -> Bool {
  all_starts(exercises[0].start.size, size).group_by(start => tally(start)).any((_, starts) => {
    exercises.all(posed => starts.any(start => meets_the_rules(posed, start, edit rng)))
  })
}

fn check_against_model(exercises: [Exercise]) {
  var rng = random.new(1)
  for posed in exercises {
    expect tally(posed.start) == tally(exercises[0].start)
    for _ in 0..30 {
      expect meets_the_rules(posed, posed.start, edit rng)
      end = pupil(posed.crossings, posed.start, edit rng)
      expect posed.crossings.any(it => is_clash(colors_at(it, end))) != posed.solved.is_knotted()
    }
  }

  total = tally(exercises[0].start).size
  for size in 1..=total {
    expect is_enough(exercises, size, edit rng) == (size == total)
  }
}

test "the starts meet every rule, in any order of steps, and no fewer strands would" {
  set_time_limit(120s)
  (seed, loops, crossings, total) =
    each((1, 6, 10, 3), (5, 2, 7, 2), (3, 4, 9, 3), (3, 5, 9, 3), (7, 12, 8, 2), (2, 2, 20, 3))
  exercises = choose(puzzle.make(Recipe { seed: u64(seed), loops, crossings }))
  expect tally(exercises[0].start).size == total
  check_against_model(exercises)
}

test "a tangle's start shows the key's habits, just as a knot's does" {
  set_time_limit(120s)
  exercises = choose(puzzle.make(Recipe { seed: each(1, 2), loops: 12, crossings: each(7, 10) }))
  for posed in exercises {
    end = filled_in(posed.crossings, posed.start).filter_map(it => it)
    expect end.last() == :blue and end.filter(color => color != :blue)[0] == :yellow
  }
}
