// The command line. The comments on `Options` and its fields are the text of --help.
import cli
import ./costs { Distance }

// Finds voice commands that sound alike, and lists those that could delete or send something first.
// Exits with 0 if all is clear, 1 if there's a collision or an unchecked word, and 2 for bad input.
pub data Options {
  commands: cli.File,  // lines such as: send it | mail, chat | sends
  pronunciations: Files,  // lines such as: send S EH N D
  costs: cli.File,  // lines such as: M N 0.3
  sounds: cli.File?,  // the sounds to accept in place of CMUdict's 39, such as: s n d t
  max_distance: Distance = 1,  // the furthest apart to report, where one unrelated sound is 1
  known: cli.File?,  // judged collisions to hide, such as: send | end | mail | sends | 0.60
  // collisions of the report to add or update in the known file, such as: 2,4-6,minor
  remember: Text?,
}

pub type Files = List<cli.File> where it.size > 0

Options is cli.Cli {
  commands as "COMMANDS",
  pronunciations as "-p --pronunciations FILE",
  costs as "-c --costs FILE",
  sounds as "-s --sounds FILE",
  max_distance as "-d --max-distance N",
  known as "-k --known FILE",
  remember as "-r --remember LIST"
}
