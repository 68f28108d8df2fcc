// Spots a block that's one digit away from lying in one of the customer's own. It's only ever given
// their own blocks, so a suggestion can't reveal anyone else's.
import ../../share/blocks { Block }
import ../../share/reading { read_block }

const max_guesses = 3

// Returns a few parts of `own` that the customer may have meant. There are none if what they typed
// is theirs already.
pub fn likely_meant(typed: Block, own: [Block]) -> List<Block> {
  if own.any(block => block.contains(typed)) { return [] }

  // Nobody means to ask again for a block that they have, but they may well ask for the next one.
  var guesses = one_digit_away(typed)
    .filter(near => own.any(block => block.contains(near)) and not own.has(near))
  guesses.truncate(max_guesses)
  guesses
}

fn one_digit_away(block: Block) -> List<Block> {
  text = block.text()
  var found = List<Block>()
  for at in 0..text.size {
    for digit in 0..=9 {
      changed: Text = "{text[..at]}{digit}{text[at + 1..]}"
      if read_block(changed) is :valid(near) and near != block { found.push(near) }
    }
  }

  found
}
