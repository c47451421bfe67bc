# Notes

## Open questions
None.

## Rules that must always hold
1. Commands that can never be active together are never reported as a collision.
2. Identical sound sequences score a distance of zero, wherever the word breaks fall.
3. A word with no pronunciation is listed as unchecked, and is never guessed from its spelling.
4. A collision that could delete or send something is printed before every one that couldn't.
5. A collision within the distance that I asked for, however I pronounce its words, is left out only if I judged those very phrases, and it's no closer, no more damaging and in no other application than I judged.
6. The sounds that are printed are a real way to say the commands, and their costs add up to the distance.
7. A sound that isn't accepted, or an application that my declaration lacks, never leads to a report.
8. Every listed pronunciation counts, and so does every application that a command names, however many there are.
9. What I remember is hidden on the next run with the same files, and no earlier judgment is ever lost. The one exception is an editor's change in the instant before the file is replaced.
10. Remembering never changes a comment or a line about other phrases, and never moves a line.
11. A collision that could delete something is hidden only by a line that says `deletes`.
12. A failed save never removes a link or what another run saved, and never leaves a change of its own without saying that it may have.

## Other rules
- Any two commands are tried as a pair, however long they are. A pair can be one command said twice, as in "up up".
- A pair never includes the command that it's compared with. So "go" isn't compared with "go" + "a", even if "a" is faint and deletes something.
- A pair is only compared with single commands. So "ice" + "cream" and "I" + "scream" are all clear, though their sounds are identical. Runs of three or more aren't tried.
- Commands are active together when one application has all of them. One application has the focus at a time, and keeps it between the two halves of a pair.
- Deleting and sending share the first rank in the report, though a known line tells them apart.
- A sound that ends one word and begins the next is said twice. So "left" + "tab" is a dropped T away from a command that's said L EH F T AE B.
- Half of a pair can be dropped altogether. So if "a" deletes something, a harmless "write" collides with "right" + "a" in the first rank.
- A collision takes the rank of the worst command in it, since a mishearing can go either way.
- Collisions that tie on rank and distance come in the order of their lines. Two single commands are reported once, with the earlier one first.
- A phrase that's listed twice collides with itself at distance zero, if both lines are active in one application.
- Stress marks (a final 0, 1 or 2 on a sound) are ignored.
- In a word or a sound's name, accents count, but not whether one was typed as one character or two.
- Invisible characters, such as a byte-order mark, a zero-width space or a soft hyphen, are ignored wherever they are in any of the files.
- An unchecked command isn't compared at all, either alone or as half of a pair.
- A phrase's words are split only at spaces, and punctuation is part of a word. Any Unicode space counts, such as a no-break space, both there and before a comment.
- Only `-p` can be repeated. A second `-c`, `-d`, `-k`, `-r` or `-s` is refused.
- An empty list of sounds accepts no sound.
- A declaration of applications adds nothing to the report, and can't have `*`. A line with a `|` is never a declaration.
- A file whose commands are all unchecked is reported, and isn't bad input.
- The first bad line stops the run, and nothing is reported. A cost for a sound against itself is a bad line, and so is a second, different cost for the same two sounds.
- An accepted sound that's in the costs but in no pronunciation gets a warning on standard error, and doesn't change the exit code.
- The report's list of applications counts the commands that name each one, so that a misspelled name stands out.
- In a pronunciation list, a line that begins with `;;;` is a comment. In the other files, including the list of sounds, it isn't.
- Lines end in LF or CR LF. Any other line break with text on both sides, such as CR alone, makes a bad line.
- A line that isn't UTF-8 is a bad line, even if it's a comment. The one exception is the word DÉJÀ, which CMUdict 0.7b spells in Latin-1.
- The known file can't have a declaration of its own.
- A known line with phrases that no command has gets one warning, which names the first of them. An unchecked command counts as having its phrase.
- `-r`'s list has no spaces, and `minor` is in lower case.
- With `-r`, a known file that's also the costs, the sounds or a list of pronunciations is bad input. So is one that exists and can't be read. One whose folder is missing can't be written, and exits with 3.
- If `-r` has nothing to add, it leaves the file alone, or creates an empty one.
- `-r`'s numbers go by the known file as it was when the run began. Lines that are added to it during the search count like any other, and `updated line N` goes by the file as it's saved.
- `-r` rewrites the last matching line only if the new text hides all that the old did: it has all of its applications, an effect that's at least as bad and a distance that's no greater. Otherwise it appends, even if an earlier matching line could have been rewritten.
- If several chosen collisions have the same phrases, the first in the report that can rewrite the line does so, and the others are appended.
- Invisible characters before the first phrase or after the distance, such as a byte-order mark, stay when a line is rewritten.
- Remembered lines stay if it's only the report that can't be written.
- After a failed save that had something to change, the known file is read back. Unless it's just as it was, the message says that it may have the new lines. So an early failure says that too, if the file can't be read or someone else has just changed it.
- A remembered application whose name begins with `#` has no space before it, since it would begin a comment.
