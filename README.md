# soundalike

If you write code by voice and add commands of your own, two of them may sound so alike that the recognizer runs the wrong one. soundalike finds such *collisions* before they do harm. It compares each command by sound with every other, and with every pair of others spoken without a pause. It prints each collision with its sounds aligned, and puts those that could delete or send something first.

## Checking your commands
Run these from the project's top folder. They build the program, and check the sample commands in examples/.

    stet build -o tmp/soundalike
    tmp/soundalike examples/commands.txt -p examples/pronunciations.txt -c examples/costs.txt -d 0.6

```text
COULD DELETE OR SEND SOMETHING

1. "send" sounds like "end" in chat and mail, at distance 0.60
   line 7, sends     S    EH  N  D
   line 8, harmless  -    EH  N  D
   cost              0.6

COULD EDIT SOMETHING

2. "align" sounds like "a" + "line" in editor, at distance 0.00
   line 4, edits                     AH  L  AY  N
   line 5, edits + line 6, harmless  AH  L  AY  N

3. "align" sounds like "line" in editor, at distance 0.40
   line 4, edits     AH   L  AY  N
   line 6, harmless  -    L  AY  N
   cost              0.4

UNCHECKED

"kubectl" has no pronunciation, in:
   "kubectl apply" (line 11, sends)

Applications: browser (1), chat (1), editor (5), mail (1), terminal (1)
3 collisions among 9 checked commands, with 1 unchecked.
```

A collision's *distance* is the least total cost of the sounds that have to be swapped, dropped or added, over every way to pronounce the words. The program reports collisions up to the distance that `-d` (`--max-distance`) gives. That's 1 by default, which is the cost of one unrelated sound. Under each heading, the closest come first.

A command with a word that has no pronunciation is listed as unchecked, since the program never guesses from spelling.

The exit code is 0 if all is clear, 1 if there's a collision or an unchecked word, 2 for bad input, and 3 if the report or the known file couldn't be written.

## The three files that it needs
Each is UTF-8 text. Case doesn't tell two names apart, and a `#` at the start of a word begins a comment.

### Commands
Each line has a phrase, the applications in which it's active, and its effect. From the worst down, the effects are `deletes`, `sends`, `edits` and `harmless`. A `*` means every application, and an application's name has no spaces. Commands that are never active together don't collide.

    send it | mail, chat | sends
    go up   | *          | harmless

It's wise to declare your applications, which you do once, before the first command. A command that names any other is then refused, though it may still have `*`.

    applications: editor, mail, chat

The name `everywhere` is always refused, so write `*`. A file with no commands is refused too.

### Pronunciations (`-p`)
Each line has a word and its sounds, in the format of the CMU Pronouncing Dictionary (CMUdict), which isn't included. List a word again for another way to say it. Repeat `-p` to add a list of your own words to a large one.

    read     R IY1 D
    read(2)  R EH1 D

Only CMUdict's 39 sounds are accepted, here and in the costs. Any other is refused, even in a word that no command uses. A final 0, 1 or 2 on a sound is a stress mark, and is ignored.

    AA AE AH AO AW AY B CH D DH EH ER EY F G HH IH IY JH K L M N NG OW OY P R S SH T TH UH UW V W Y Z ZH

To use another notation, such as IPA, list its sounds in a fourth file and name that with `-s` (`--sounds`). They're then accepted in place of the 39. Spaces or lines separate them, and a dash isn't allowed.

    s n d t  # consonants
    ɛ ə      # vowels

### Costs (`-c`)
Each line has two sounds, and a cost from 0 to 1 for hearing either as the other. The lower the cost, the likelier the mistake. A dash stands for a dropped or added sound. Any mistake that isn't listed costs 1.

    M N 0.3
    T - 0.5

## Hiding what you've judged
Once you've decided that you can live with a collision, you can hide it, so that a new one stands out. Such judgments are kept in a *known file*, which you name with `-k` (`--known`).

### Remembering a collision
`-r LIST` (`--remember`) writes the judgments for you, and creates the file if it's missing. The list has numbers and ranges from the report that you'd get without `-r`, as in `2,4-6`. It can also have `minor`, for every collision that couldn't delete or send anything. This remembers all three collisions above:

    tmp/soundalike examples/commands.txt -p examples/pronunciations.txt -c examples/costs.txt -d 0.6 -k tmp/known.txt -r 1,minor

It saves these lines in tmp/known.txt, and shows them on standard error:

```text
send | end | chat, mail | sends | 0.60
align | a | line | editor | edits | 0.00
align | line | editor | edits | 0.40
```

It then prints the report that you'll get from now on with `-k tmp/known.txt` and no `-r`:

```text
UNCHECKED

"kubectl" has no pronunciation, in:
   "kubectl apply" (line 11, sends)

Applications: browser (1), chat (1), editor (5), mail (1), terminal (1)
Known and not shown: 3
0 collisions among 9 checked commands, with 1 unchecked.
```

The collisions' numbers, the last line and the exit code count only what's shown. Unchecked words are never hidden, so this run still exits with 1.

### What a line hides
A line of the known file has a collision's two or three phrases, its applications, its worst effect and its distance. You can also write one by hand. It follows the rules of the commands file, including its declaration, and gets a warning if it has a phrase that no command has.

A line matches a collision that has its phrases. Two phrases match in either order, and three only in the report's order. The collision is hidden if one matching line meets all of these by itself:
- The line names every application where the collision happens, or has `*`. Only `*` covers a collision that happens everywhere.
- None of the collision's commands has a worse effect than the line's. So only a line that says `deletes` hides a collision that could delete something.
- The collision is no closer than the line's distance.

### When a collision gets worse
A collision that's matched but not hidden is marked `worse than when it was judged`. If you remember it again, `-r` rewrites the last matching line where it stands, and keeps its indentation, comment and line ending. It shows that line with `updated line N: ` before it.

Rewriting never narrows a judgment. So `-r` appends a line instead if the old one has an application, a worse effect or a closer distance that the new one lacks, or if another chosen collision has just taken it.

### When a save fails
If the input is bad or the known file can't be written, there's no report and the file is as it was. The exception is a disk that fails late in the save, once the new file has taken the old one's place. That isn't undone, and the message says that the file `may have the new lines`.

## Limits
**Some phrases aren't compared.** Two pairs aren't compared with each other, so "ice" + "cream" and "I" + "scream" are all clear, though their sounds are identical. Runs of three or more commands aren't tried either.

**A slip that leaves a valid file gets no warning, and can make a run all clear.**
- Without a declaration, a misspelled name such as `mial` or `mail;chat` is taken for another application, which hides that command's collisions.
- A command whose phrase begins with `#` is a comment, so it's neither checked nor listed as unchecked.
- A pronunciation is for one word. If you write one for "control z", the z is taken for the first sound of "control".
- A file that's cut short may still be read. A last pronunciation of `send S EH N` just has fewer sounds, and a last known line that ends in `| 0.` hides its collision at any distance.
- With an empty file of costs, every mistake costs 1.

**A judgment can hide more than you meant.**
- Repeating `-r 1`, as from the shell's history, remembers the next collision, since that's now number 1. So look at the report before you repeat `-r`, even after a save that failed.
- A line that says `deletes` hides every effect, so you won't be told if one of its commands begins to send.
- A line goes by phrases. If a phrase is listed twice, remembering one of its collisions also hides the other, unless that one is worse.

**Saving replaces the known file with a new one.**
- Any other hard link to the file keeps the old contents.
- Appended lines end in LF, even if the file's other lines end in CR LF.
- If an editor changes the file in the instant before it's replaced, that change is lost.

**Some notations don't fit `-s` until you rename their sounds.**
- A list with two names that differ only in case, such as X-SAMPA's `s` and `S`, is refused, whatever their stress marks.
- The tones `a1` and `a2` are taken for one sound with two stress marks, and there's no warning.
- The report prints a sound's ASCII letters in capitals, so IPA's `i` appears as `I`.

**Long lists of commands are slow.** The time grows with the square of their number, and faster if a large `-d` lets most pairs collide. These times are for four cores.
- With 135,000 pronunciations, 500 varied commands took 0.2 s, and 5,000 took 4 to 8 s. A known file of 20,000 lines adds about 0.1 s.
- Commands that begin alike are much slower. 5,000 such as "go to line one two" took from 12 s to a minute, and 5,000 that share four words took 97 s.
- So are words with many pronunciations. 2,000 commands with eight unrelated ones for every word hadn't finished after 100 s.

## What's proved
The compiler proves these for any input. They're about a run that finishes, and don't rule out a crash or running out of memory. They speak of the commands, pronunciations, costs, judgments and `-r` list as the program has read them.

### The search
- No collision is missed. Take a checked command, and another one or a pair of others, all active in one application. If any way to say them is within the distance, the search finds that collision.
- If they can be said with identical sounds, it's found at distance zero, wherever the word breaks fall.
- Nothing else is found. Each collision's commands are all active in some one application, and its distance is within the limit.
- Each distance is exact: some listed pronunciations are that far apart, and none are closer. src/mistakes.stet defines how far apart two sequences of sounds are.
- The aligned sounds that are worked out for a collision are listed pronunciations of its words, and their costs add up to its distance.
- A command is set aside as unchecked exactly when one of its words has no pronunciation. Every other command is compared in just the pronunciations that its words have.
- A mistake costs the same in both directions, and costs 1 unless the program holds a cost for it. The right sound costs nothing.

### The report
- Collisions that could delete or send something come first, then those that could edit something, and then the rest. Within each group, the closest come first.
- The report has an entry for each collision that was found and isn't hidden, in that order, and under the heading for its damage. It also has one for each unknown word, with just the commands that use it.
- Unless writing fails, every entry is printed, in order.
- After the report, the exit code is 0 if there's no collision to show and no unchecked command, and otherwise it's 1. Once the command line is accepted, the program never exits with 0 without a report.

### The input
- Once a line is read, its command is kept, and is active in just the applications that the line names, however many there are.
- Once a line of pronunciations is read, its word has that pronunciation, and keeps all of its earlier ones.
- A line of pronunciations or costs is refused if it has a sound that isn't accepted.
- A list of sounds is refused if it spells one sound in two ways.
- Once the applications are declared, a command that names any other is refused.
- The commands aren't checked if a line was refused, or if there are none.

### Hiding and remembering
- A collision that was found is left out exactly when one judgment has its very phrases, and it's no closer, no more damaging and in no other application than that judgment says. Without `-k`, none is left out.
- A collision with a command that deletes is left out only if that judgment says `deletes`.
- Every collision that `-r`'s list names is hidden in the report that follows. The numbers are those of the report without `-r`, and a number that it lacks is refused.
- The judgment that's made for a collision has just its phrases, applications, worst effect and distance.
- The new contents that `-r` works out for the known file hide all that the old ones did, even with other commands or costs.
- In those contents, no line has moved. A line is rewritten only if it has the phrases of a judgment that's being saved, and it keeps its comment, byte for byte.
- Without `-r`, no file is changed. With it, there's at most one save, and nothing else is written or removed, even if that save fails.

## What's checked on every call
Before `-r` saves the new contents, it reads them back, and stops if they don't give the judgments that it meant to write.

## What's only tested
Besides examples, there are generated tests that compare the program with a slow model, which tries every combination. They use any costs, including 0, and phrases of up to four words with up to four pronunciations each. Some run the whole program on smaller phrases, with and without `-k` and `-r`, and check every line of the report and of the known file.

### The report
- Each entry has the right text: the headings' words, the phrases, the table of sounds, the mark on a worse collision and the totals.
- No collision is found twice, no heading or unknown word is repeated, and ties go in the order of their lines.
- The warnings, the messages for bad input, and the exit codes 2 and 3 are right.

### The input
- Every line of every file is read, a good one isn't refused, and each cost and judgment is kept.
- A line is split into the right fields and comment, and gives the phrase, effect, cost or judgment that it should. `-r`'s list is read as it's written.
- The accepted sounds are CMUdict's 39, or else those that `-s` lists.
- The right spellings count as one word, sound or application. In a list of sounds, case makes another spelling, while a stress mark or how an accent was typed doesn't.
- `everywhere` is refused, and so is a second or late declaration. Known lines are held to the commands file's declaration.

### Remembering and saving
- `-r` saves no judgment but those that you chose, and adds and shows each one once, in the report's order.
- It rewrites and appends the lines that this page says it does. A rewritten line keeps the spaces around its text and its line ending, and appending adds only a line break to the old last line.
- The file has all of the new lines or none after a crash or a failing disk, and two runs at once keep each other's lines.
- A failed save keeps a link and what another run saved, and leaves no line of its own without saying that it may have.

## Working on it
`stet test --scripts` runs the tests, and `stet prove` proves the claims. NOTES.md lists the rules that must always hold, and the smaller ones that this page leaves out.

Start reading at src/main.stet, which calls a module for each stage of a run. A module's own tests are beside it. Those that run the whole program are in src/scenes/, which has a file for each subject, and the scripts in test/ try the built program at full size.
