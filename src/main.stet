import cli
import ./cards
import ./clips

// Lists what's on camera cards.
data Options { cards: Folders }

type Folders = List<cli.File> where it.size > 0

Options is cli.Cli { cards as "CARD" }

fn main() -> u8 {
  options = cli.read<Options>("offload") catch e { return cli.report(e) }
  for card in options.cards {
    listing = cards.scan(card.path())
    for clip in clips.group(listing.files) {
      Console.print(clip.files.map(file => file.path).join(" "))
    }

    for problem in listing.problems { Log.line("{problem}") }
  }

  0
}
