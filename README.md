# soundalike

Finds voice commands that sound alike, or that sound like two others run together. It prints each collision with its sounds aligned, and puts those that could delete or send something first.

    stet build -o tmp/soundalike
    tmp/soundalike examples/commands.txt -p examples/pronunciations.txt -c examples/costs.txt -d 0.6

```text
COULD DELETE OR SEND SOMETHING

1. "send" sounds like "end" in chat and mail, at distance 0.60
   line 7, sends     S    EH  N  D
   line 8, harmless  -    EH  N  D
   cost              0.6

COULD EDIT SOMETHING

2. "align" sounds like "a" + "line" in editor, at distance 0.00
   line 4, edits                     AH  L  AY  N
   line 5, edits + line 6, harmless  AH  L  AY  N

3. "align" sounds like "line" in editor, at distance 0.40
   line 4, edits     AH   L  AY  N
   line 6, harmless  -    L  AY  N
   cost              0.4

UNCHECKED

"kubectl" has no pronunciation, in:
   "kubectl apply" (line 11, sends)

Applications: browser (1), chat (1), editor (5), mail (1), terminal (1)
3 collisions among 9 checked commands, with 1 unchecked.
```

The distance is the least total cost of the sounds that have to be swapped, dropped or added, over every way to pronounce the words. Collisions up to `-d` (`--max-distance`) are reported. That's 1 by default, which is one unrelated sound. Within a heading, the closest come first.

It exits with 0 if all is clear, 1 if there's a collision or an unchecked word, 2 for bad input, and 3 if the report or the known file couldn't be written.

## Hiding what you've judged
`-k FILE` (`--known`) hides the collisions that you can live with, so that a new one stands out. The file has a line for each: its two or three phrases, its applications, its worst effect and its distance. It follows the commands file's rules, including its declaration.

    send | end | chat, mail | sends | 0.60
    align | a | line | * | edits | 0.00

Two phrases match in either order, and three only in the report's. A collision is hidden if one matching line meets all of these by itself:
- It names every application where the collision happens, or has `*`. Only `*` covers "everywhere".
- None of the collision's commands has a worse effect than the line's. From the worst down, they're `deletes`, `sends`, `edits` and `harmless`.
- The collision is no closer than the line's distance.

So only a line that says `deletes` hides a collision that could delete something. **That line hides every effect, so you won't be told if one of its commands begins to send.**

One that's matched but not hidden is marked `worse than when it was judged`. The numbers, the last line and the exit code count only what's shown, and `Known and not shown: N` counts the rest. Unchecked words are never hidden. A line with a phrase that no command has gets a warning.

`-r LIST` (`--remember`) writes the lines for you, and creates the file if it's missing. The list has numbers and ranges from the report that you'd get without `-r`, or `minor` for all that couldn't delete or send anything.

    tmp/soundalike examples/commands.txt -p examples/pronunciations.txt -c examples/costs.txt -d 0.6 -k tmp/known.txt -r 1,minor

For a collision that's marked as worse, it rewrites the last matching line where it stands, and keeps its indentation, comment and line ending. Any other is appended. It never narrows a line, so it also appends if that line has an application, a worse effect or a closer distance that the new one lacks, or if another chosen collision has just taken it.

It shows each line on standard error, with `updated line N: ` before a rewritten one, and then reports as a new run would. If the input is bad or the file can't be written, there's no report and the file is as it was. The exception is a disk that fails late in the save, once the new file has taken the old one's place. That isn't undone, and the message says that the file `may have the new lines`. Look at the file or the report before you repeat `-r`, since the numbers may have changed.

## The files
They're all UTF-8 text, in which case doesn't tell two names apart, and a `#` at the start of a word begins a comment.

**Commands** have a phrase, the applications in which it's active, and its effect. `*` means every application, and an application's name has no spaces. The effect is `deletes`, `sends`, `edits` or `harmless`. A file with no commands is bad input.

    send it | mail, chat | sends
    go up   | *          | harmless

The file may declare its applications, once, before its first command. A command that names any other is then a bad line, though it may still have `*`. **Without a declaration, a misspelled name such as `mial` is taken for another application, which hides that command's collisions.** `everywhere` is never a name, so write `*`.

    applications: editor, mail, chat

**Pronunciations** (`-p`) have a word and its sounds, in the format of the CMU Pronouncing Dictionary, which isn't included. List a word again for another way to say it. Repeat `-p` to add a list of your own words to a large one.

    read     R IY1 D
    read(2)  R EH1 D

Only CMUdict's 39 sounds are accepted, here and in the costs, with or without a stress mark. Any other makes a bad line, even in a word that no command uses.

    AA AE AH AO AW AY B CH D DH EH ER EY F G HH IH IY JH K L M N NG OW OY P R S SH T TH UH UW V W Y Z ZH

**Costs** (`-c`) have two sounds, and a cost from 0 to 1 for hearing either as the other. A dash stands for a dropped or added sound. Any mistake that isn't listed costs 1.

    M N 0.3
    T - 0.5

**Sounds** (`-s`, optional) are for another notation, such as IPA. They're accepted in place of CMUdict's 39. Spaces or lines separate them, and a dash isn't allowed.

    s n d t  # consonants
    ɛ ə      # vowels

**Sounds that are told apart only by case, or by a final 0, 1 or 2, have to be renamed.** A list with two names that differ only in case, such as X-SAMPA's `s` and `S`, is refused, whatever their stress marks. A final 0, 1 or 2 is taken for a stress mark, so the tones `a1` and `a2` are one sound, and there's no warning.

## What's proved
These hold for any commands, pronunciations, costs, sounds, known file, `-d` and `-r`. They're about a run that finishes, and don't rule out a crash or running out of memory.

**Slips in the files**
- A line of pronunciations or costs is refused if it has a sound that isn't accepted. Which sounds are accepted (the 39, or those that `-s` lists) is only tested.
- A list of sounds is refused if it spells one sound in two ways, as `s` and `S` do. That case makes another spelling, while a stress mark or how an accent was typed doesn't, is only tested.
- Once the applications are declared, a command that names any other is refused. So is a known line, though that it's checked against the commands file's declaration is only tested.
- After a line is refused, the commands aren't checked. Nor are they if there are none.

**The search**
- No collision with a single command is missed. Take a checked command, and another one or a pair of others, all active in one application. If any way to say them is within the distance, the search finds that collision. Two pairs aren't compared, and nor are runs of three.
- If they can be said with identical sounds, it's found at distance zero, wherever the word breaks fall.
- Nothing else is found. Each collision's commands are all active in some one application, and its distance is within the limit.
- Each distance is exact. Some listed pronunciations are that far apart, and none are closer. src/mistakes.stet defines how far apart two sequences of sounds are.
- The aligned sounds that are worked out for a collision are listed pronunciations of its words, and their costs add up to its distance.

**Commands, words and costs**
- A command is set aside as unchecked exactly when one of its words has no pronunciation. Every other command is compared in just the pronunciations that are listed for its words.
- Reading a line of pronunciations gives its word that pronunciation, however many it has already, and never takes an earlier one away. That every line of every list is read is only tested.
- A command that's read is kept, and is active in just the applications that its line names, however many there are.
- A mistake has its listed cost, or else 1, and costs the same in both directions. The right sound costs nothing. That each cost in the file is read and kept is only tested.

**Hiding and remembering**
- A collision that was found is left out only if one judgment has its very phrases, and it's no closer, no more damaging and in no other application than that judgment says. Every such collision is left out, and without `-k` none is. Reading the judgments from the file's lines is only tested.
- A collision with any command that deletes is left out only if that judgment says `deletes`.
- Every collision that `-r`'s list names is hidden in the report that follows. The numbers are those of the report without `-r`, and one that it lacks is refused. Reading the list is only tested.
- The judgment that's made for a collision has just its phrases, applications, worst effect and distance. That `-r` saves no other judgment, such as a looser one or one that you didn't choose, is only tested.
- Whatever the known file hid before `-r`, it still hides, even with other commands or costs.
- `-r` never moves a line. It only rewrites one that has the phrases of a judgment that it's saving, and keeps that line's comment, byte for byte. Finding where a comment begins is only tested, and so is that appending adds only a line break to the old last line.
- Without `-r`, no file is changed. With it, there's at most one save, and nothing else is written or removed, even if that save fails.

The rules about lines are proved of the new contents that `-r` works out. That they read back as meant is checked on every call, before they're saved. The save itself, and the message if it fails, are only tested.

**The report**
- Collisions that could delete or send something come first, then those that could edit something, and then the rest. Within each, the closest come first.
- The report has an entry for each collision that was found and isn't hidden, in that order, and under the heading for its damage. Under the heading for unchecked words it has each unknown word, with just the commands that use it.
- Unless writing fails, the text of every entry is printed, in order. What that text says is only tested.
- After the report, it exits with 0 if there's no collision to show and no unchecked command, and otherwise with 1. Once the command line is accepted, it never exits with 0 without a report.

## What's only tested
The generated tests compare the program with a slow model that tries every combination. They use any costs, including 0, and phrases of up to four words with up to four pronunciations each. Some run the whole program on smaller phrases, with and without `-k` and `-r`, and check every line of its report and of the known file.
- Reading the files: that every line is read and a good one isn't refused, how a line is split into fields and a comment, that it gives the phrase, effect or cost that it should, and which spellings count as one word, sound or application.
- That `everywhere`, and a second or late declaration, are refused.
- The text of each entry in the report: the headings' words, the phrases, the table of sounds, the mark on a worse collision and the totals.
- That no collision is found twice, that no heading or unknown word is repeated, and that ties go in the order of their lines.
- That `-r` adds and shows its lines in the report's order and never twice.
- When `-r` rewrites a line instead of appending one, that it's the last that matches, and that the spaces around its text and its line ending stay.
- That the known file has all of the new lines or none after a crash or a failing disk, and that two runs at once keep each other's lines.
- That a failed save keeps a link and what another run saved, and leaves no line of its own without saying that it may have.
- The other exit codes, the warnings, and the messages for bad input.
- Speed. With a list of 135,000 words on four cores, 500 commands took 0.2 s and 5,000 took 8 s. The same 100 commands in each of 80 applications took 1 s. 20,000 known lines add about 0.1 s, and updating them all takes about 0.1 s longer than appending them. The time grows with the square of the number of commands, and faster if a large `-d` lets most pairs collide.
