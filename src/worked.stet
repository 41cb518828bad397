// The worked pages, which show the teacher where each start leads.
import ./cards { Card }
import ./exercise { Exercise }
import ./forcing { Crossing }
import ./letters
import ./puzzle { Recipe }

const intro: List<Str> = [
  "Each step colors the one strand that's still blank at some crossing. Pupils may take another order.",
  "A tangle stops at its first clash, which is ringed. Another order may clash somewhere else.",
]

pub fn pages(recipe: Recipe, exercises: [Exercise]) -> List<Text> {
  cards.pages("Worked colorings", intro, recipe, exercises.map(posed => card(posed)))
}

fn card(posed: Exercise) -> Card {
  steps = forcing.steps_until_clash(posed.crossings, posed.start)
  colors = forcing.after(posed.start, steps)
  ringed: Size? = posed.crossings.find_where(crossing => crossing.clashes(colors))

  var lines = cards.start_lines(posed.start) + cards.listed("Then", steps)
  if ringed is some(number) { lines.push(clash_line(posed.crossings[number])) }

  verdict = if posed.solved.is_knotted() { "knot" } else { "just a tangle" }
  Card { picture: posed.solved.picture, colors, lines, verdict, ringed }
}

fn clash_line(crossing: Crossing) -> Text {
  names = crossing.strands().map(strand => "{letters.name(strand)}")
  "Clash where {names[..names.size - 1].join(", ")} and {names[names.size - 1]} meet."
}

expect clash_line(Crossing { over: 7, under_in: 2, under_out: 3 }) == "Clash where C, D and H meet."
expect clash_line(Crossing { over: 3, under_in: 2, under_out: 3 }) == "Clash where C and D meet."
