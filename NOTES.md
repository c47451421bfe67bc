# Notes

## Open questions
None.

## Rules that must always hold
1. Commands that can never be active together are never reported as a collision.
2. Identical sound sequences score a distance of zero, wherever the word breaks fall.
3. A word with no pronunciation is listed as unchecked, and is never guessed from its spelling.
4. A collision that could delete or send something is printed before every one that couldn't.
5. A collision within the distance that I asked for, however I pronounce its words, is left out only if I judged those very phrases, and it's no closer, no more damaging and in no other application than I judged. So one that could delete something is hidden only by a line that says `deletes`.
6. The sounds that are printed are a real way to say the commands, and their costs add up to the distance.
7. A sound that isn't accepted, or an application that my declaration lacks, never leads to a report.
8. Every listed pronunciation counts, and so does every application that a command names, however many there are.
9. What I remember is hidden on the next run with the same files. Remembering never loses an earlier judgment, moves a line, or changes a comment or a line about other phrases. The one exception is an editor's change in the instant before the file is replaced.
10. A failed save never removes a link or what another run saved, and never leaves a change of its own without saying that it may have.

## Other rules
### Comparing
- Commands are active together when one application has all of them. One application has the focus at a time, and keeps it between the two halves of a pair.
- A pair is any two commands, however long, or one command said twice. It's never compared with a command that's in it, so "go" isn't compared with "go" + "a", even if "a" is faint and deletes something.
- Half of a pair can be dropped altogether. So if "a" deletes something, a harmless "write" collides with "right" + "a" in the first rank.
- A sound that ends one word and begins the next is said twice. So "left" + "tab" is a dropped T away from a command that's said L EH F T AE B.
- A phrase that's listed twice collides with itself at distance zero, if both lines are active in one application.
- An unchecked command isn't compared at all, either alone or as half of a pair. A file with only such commands still gets a report.

### The report
- A collision takes the rank of the worst command in it, since a mishearing can go either way.
- Collisions that tie on rank and distance come in the order of their lines. Two single commands are reported once, with the earlier one first.
- The list of applications counts the commands that name each one, so that a misspelled name stands out.

### Reading the files
- Only `-p` can be repeated. A second `-c`, `-d`, `-k`, `-r` or `-s` is refused.
- The first bad line stops the run, and nothing is reported.
- Lines end in LF or CR LF. Any other line break with text on both sides, such as CR alone, makes a bad line.
- A line that isn't UTF-8 is a bad line, even if it's a comment. The one exception is the word DÉJÀ, which CMUdict 0.7b spells in Latin-1.
- Invisible characters, such as a byte-order mark, a zero-width space or a soft hyphen, are ignored wherever they are.
- In a word or a sound's name, accents count, but not whether one was typed as one character or two.
- A phrase's words are split only at spaces, and punctuation is part of a word. Any Unicode space counts, such as a no-break space, both there and before a comment.
- A line that begins with `;;;` is a comment only in a list of pronunciations.
- A declaration of applications can't have `*`, and can't be in the known file. A line with a `|` is never a declaration.
- A cost for a sound against itself is a bad line, and so is a second, different cost for the same two sounds.
- An accepted sound that's in the costs but in no pronunciation gets a warning on standard error, and doesn't change the exit code.
- An empty list of sounds accepts no sound.
- A known line with phrases that no command has gets one warning, which names the first of them. An unchecked command counts as having its phrase.

### Remembering
- `-r`'s list has no spaces, and `minor` is in lower case.
- `-r`'s numbers go by the known file as it was when the run began. Lines that are added to it during the search count like any other, and `updated line N` goes by the file as it's saved.
- With `-r`, a known file that's also the costs, the sounds or a list of pronunciations is bad input. So is one that exists and can't be read. One whose folder is missing can't be written, and exits with 3.
- If `-r` has nothing to add, it leaves the file alone, or creates an empty one.
- If the last matching line can't be rewritten, `-r` appends, even if an earlier one could have been. Of several chosen collisions with the same phrases, the first in the report that can rewrite the line does so. A rewritten line keeps any invisible characters before its first phrase or after its distance.
- A remembered application whose name begins with `#` has no space before it, since it would begin a comment.
- After a failed save that had something to change, the known file is read back. Unless it's just as it was, the message says that it may have the new lines. So an early failure says that too, if the file can't be read or someone else has just changed it.
- Remembered lines stay if it's only the report that can't be written.
