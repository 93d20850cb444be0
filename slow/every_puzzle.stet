// Checks that all 9999 numbers still mean the puzzles that were published. Run it after any change
// to the rules, the solver or the generator, by `stet run slow/every_puzzle.stet`.
import /site/src/puzzles/record

const published = "d46e00467350aaec"

fn main() -> u8 {
  digest = record.digest_of(1, 9999)
  if digest != published {
    Log.line("Some puzzle has changed: the digest is {digest}, and should be {published}.")
    return 1
  }

  Console.print("Every puzzle is as it was published.")
  0
}
