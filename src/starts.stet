// Chooses the strands that are already colored when a pupil begins. Every loop of a puzzle gets the
// same mix of colors, and ties are broken by lot, so that no start gives its answer away.
import random { Rng }
import ./coloring { Color }
import ./exercise { Exercise, key_colors }
import ./forcing { Colors, Crossing, crossings_of, filled_in }
import ./puzzle { Puzzle }

// No mix of any size suits all of the knots, as the key colors them. This is rare, but it happens.
pub data NoCommonMix {}

// How many strands of a start have each of `Color.all`.
type Mix = List<Int>

// A set of strands, with a bit for each. There may be a million sets to try for each loop.
type StrandSet = u32

// What a loop's start can be, at one size.
data Candidates { crossings: List<Crossing>, key: Colors?, sets: List<StrandSet> }

// Gives each loop a start, with the fewest strands that will do for the whole puzzle.
pub fn choose(puzzle: Puzzle) -> List<Exercise> {
  // These aren't the numbers that chose the answers.
  var rng = random.stream(puzzle.recipe.seed, 1)
  for size in 2..puzzle.recipe.crossings {
    loops = puzzle.loops.map(solved => {
      crossings = crossings_of(solved.picture.diagram)
      Candidates { crossings, key: key_colors(solved), sets: starting_sets(crossings, size) }
    })

    starts = drawn_starts(loops, edit rng) else continue
    return List.filled_by(starts.size, i => Exercise(puzzle.loops[i], starts[i]))
  }

  fail NoCommonMix {}
}

// The sets of one size that leave a blank at every crossing, and force all of the other strands.
// Neither depends on their colors. A loop has as many strands as crossings.
fn starting_sets(crossings: [Crossing], size: Size) -> List<StrandSet> {
  meeting = crossings.map(it => only(it.over) | only(it.under_in) | only(it.under_out))
  everything = only(crossings.size) - 1
  var sets = List<StrandSet>()
  for set in 0..everything {
    if set.count_ones() != size or meeting.any(strands => (strands & ~set) == 0) { continue }
    if spread_from(meeting, set) == everything { sets.push(set) }
  }

  sets
}

fn only(strand: Size) -> StrandSet { 1 << strand }

// The strands that are colored when no more are forced.
fn spread_from(meeting: [StrandSet], start: StrandSet) -> StrandSet {
  var colored = start
  while meeting.first_where(strands => (strands & ~colored).count_ones() == 1) is some(forcing) {
    colored |= forcing
  }

  colored
}

// Draws a start for each loop, or returns none if no mix suits them all.
fn drawn_starts(loops: [Candidates], edit rng: Rng) -> List<Colors>? {
  var draws = List<List<Colors>>()
  for mix in common_mixes(loops) { draws.push(loops.map(each => each.draw(mix, edit rng))) }

  rng.shuffle(edit draws)
  draws.max_by(starts => {
    List.filled_by(loops.size, i => loops[i].begins_like_a_key(starts[i])).count(it => it)
  })
}

// A tangle's strands can take any colors, so it's the knots that limit the mix.
fn common_mixes(loops: [Candidates]) -> List<Mix> {
  if loops.any(each => each.sets.is_empty()) { return [] }

  offered = loops.filter_map(each => {
    key = try each.key
    Set.of(each.sets.map(set => mix_of(part_of(key, set))))
  })

  offered[0].keys()
    .filter(mix => mix.count(it => it > 0) >= 2 and offered.all(mixes => mixes.has(mix)))
}

fn mix_of(start: [Color?]) -> Mix { Color.all.map(color => start.count(it => it == color)) }

fn part_of(key: [Color?], set: StrandSet) -> Colors {
  List.filled_by(key.size, strand => if (set & only(strand)) != 0 { key[strand] } else { none })
}

// About one draw in six begins like a key. Some mixes never do.
const max_draws = 200

// One of the loop's starts that have this mix, by lot.
fn Candidates.draw(self, mix: Mix, edit rng: Rng) -> Colors {
  if @key is some(key) {
    fitting = @sets.filter(set => mix_of(part_of(key, set)) == mix)
    return part_of(key, rng.choice(fitting) else panic("the mix suits every knot"))
  }

  var start = @scatter(mix, edit rng)
  for _ in 1..max_draws {
    if @begins_like_a_key(start) { break }
    start = @scatter(mix, edit rng)
  }

  start
}

// Deals out a mix over any one of the sets.
fn Candidates.scatter(self, mix: Mix, edit rng: Rng) -> Colors {
  set = rng.choice(@sets) else panic("a loop with no sets has no mix")
  var deck = Color.all.flat_map(color => List.filled(mix[Int(color)], color))
  rng.shuffle(edit deck)
  List.filled_by(@crossings.size, strand => if (set & only(strand)) != 0 {
    deck.pop()
  } else {
    none
  })
}

// `coloring.find` makes the last strand blue, and the cord turns yellow before it turns red. Every
// knot's start agrees with that, so a tangle's has to as well, or a pupil could learn to spot it.
fn Candidates.begins_like_a_key(self, start: [Color?]) -> Bool {
  end = filled_in(@crossings, start)
  end[end.size - 1] == :blue and end.filter_map(it => it).first_where(it => it != :blue) == :yellow
}
