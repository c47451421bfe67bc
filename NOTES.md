# Notes

## Open questions
SPEC.md is a brief. These are the readings that were chosen, for the owner to confirm.

- **What is a "short" command?** There is no cutoff. Any two commands are tried as a pair, since a pair that sounds like one command is short enough to matter.
- **Can a pair be one command said twice?** Yes, as in "up up".
- **Can a pair include the command that it sounds like?** No, since SPEC.md says "two other commands". So "go" isn't compared with "go" + "a", even if "a" is faint and deletes something.
- **Is a pair compared with another pair?** No, only with single commands. So "ice" + "cream" and "I" + "scream" are all clear, though their sounds are identical. Runs of three or more aren't tried either.
- **When are commands "active together"?** When one application has all of them. One application is taken to have the focus at a time, and to keep it between the two halves of a pair.
- **Is deleting worse than sending?** Neither is worse. They share the first rank.
- **Should an unfamiliar sound in a pronunciation be refused?** It isn't, since no set of sounds is fixed, and there's no warning. So `git J E T` (for `JH EH T`), `git JH EH T# mine` and `git JH EH T ;;; mine` each invent sounds, and hide a collision with "jet". The alternative is to accept only CMUdict's sounds.
- **Should an unfamiliar application be refused?** It isn't. So `everywhere` (for `*`) and `mail;chat` are each one new application, and hide collisions in mail. The only sign is the report's list of applications. The alternative is to declare the applications.
- **Is a sound that ends one word and begins the next said once or twice?** Twice. So "left" + "tab" is a dropped T away from a command that's said L EH F T AE B, and a `-d` below that cost misses it.
- **Can half of a pair be dropped altogether?** Yes. So if "a" deletes something, a harmless "write" and "right" give four more collisions in the first rank at the default distance, such as "write" and "right" + "a". The alternative is that each half has to be heard.
- **Is a file with no commands all clear?** Yes. The report says "0 checked commands", and it exits with 0.

## Rules that must always hold
1. Commands that can never be active together are never reported as a collision.
2. Identical sound sequences score a distance of zero, wherever the word breaks fall.
3. A word with no pronunciation is listed as unchecked, and is never guessed from its spelling.
4. A collision that could delete or send something is printed before every one that couldn't.
5. No collision within the distance that I asked for is left out, however I pronounce its words.
6. The sounds that are printed are a real way to say the commands, and their costs add up to the distance.

## Other rules
- A collision takes the rank of the worst command in it, since a mishearing can go either way.
- Collisions that tie on rank and distance come in the order of their lines. Two single commands are reported once, with the earlier one first.
- A phrase that's listed twice collides with itself at distance zero, if both lines are active in one application.
- Stress marks (a final 0, 1 or 2 on a sound) are ignored.
- In a word or a sound's name, accents count, but not whether one was typed as one character or two.
- Invisible characters, such as a byte-order mark, a zero-width space or a soft hyphen, are ignored wherever they are in the three files.
- An unchecked command isn't compared at all, either alone or as half of a pair.
- A phrase's words are split only at spaces, and punctuation is part of a word. Any Unicode space counts, such as a no-break space, both there and before a comment.
- Only `-p` can be repeated. A second `-c` or `-d` is refused.
- The first bad line stops the run, and nothing is reported. A cost for a sound against itself is a bad line, and so is a second, different cost for the same two sounds.
- A sound that's in the costs but in no pronunciation gets a warning on standard error, and doesn't change the exit code.
- The report's list of applications counts the commands that name each one, so that a misspelled name stands out.
- In a pronunciation list, a line that begins with `;;;` is a comment.
- Lines end in LF or CR LF. Any other line break with text on both sides, such as CR alone, makes a bad line.
- A line that isn't UTF-8 is a bad line, even if it's a comment. The one exception is the word DÉJÀ, which CMUdict 0.7b spells in Latin-1.
