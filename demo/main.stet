// Compares two speech recognizers on ten short recordings.
import scoring { Reference }

// What was said, and what the old and the new recognizer wrote.
const recordings: List<(Text, Text, Text)> = [
  ("(um) book a table for [two | 2]", "book a table for to", "um book a table for 2"),
  ("[it is | it's] on the left", "its on left", "it's on the left"),
  ("call me at [two | 2] (o'clock)", "call me at to", "call me at two o'clock"),
  ("(well) I [do not | don't] know", "well I don't no", "I do not know"),
  ("turn the lights off (please)", "turn the light of please", "turn the light off"),
  ("[okay | ok] see you there", "ok see you their", "okay see you there"),
  ("is the [grey | gray] coat there", "is a gray coat their", "is the grey coat there"),
  ("add [two | 2] eggs (you know) slowly", "add to eggs slowly", "add two eggs slowly"),
  ("play the next song", "play the next song", "play the the next song"),
  ("(uh) what time is it", "what time is", "uh what time is it"),
]

fn main() {
  references = recordings.map(recording => Reference.words(recording.0))
  old_outputs = recordings.map(recording => scoring.words(recording.1))
  new_outputs = recordings.map(recording => scoring.words(recording.2))
  comparison = scoring.compare(references, old_outputs, new_outputs)
  Console.print(comparison.report("old", "new", listed: 3))
}
