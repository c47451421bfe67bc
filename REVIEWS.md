# Reviews
Each describes the program at the commit that it names. Since then, the three bugs in a failed save have been fixed, a `sends` line no longer hides a deletion, `-s` refuses names that differ only in case, and the owner has settled that `-r` never narrows a line.

## 2027-01-08, at 53d3e4e
Three bugs, all in an `-r` whose disk fails late in the save. None was found on a working disk.

### Bugs
Each was seen in the built program, with strace making one sync fail. Here `$S` is

    S="tmp/main examples/commands.txt -p examples/pronunciations.txt -c examples/costs.txt -d 0.6"

**1. A failed save can erase the judgments that another run has saved.** The timing is narrow, so the first run is paused for a second before it last opens the known file. That was `openat2` number 23. The count depends on the paths, and tmp/trace shows it.

    echo '# x' > tmp/k
    strace -f -o tmp/trace -e inject=fsync:error=EIO:when=2 \
      -e inject=openat2:delay_enter=1000000:when=23 $S -k tmp/k -r 1 &
    sleep 0.5; $S -k tmp/k -r minor; wait; cat tmp/k

- Right: the second run's two `align` lines stay. NOTES.md's rule 9 says that no judgment is ever lost, and README.md that two runs at once keep each other's lines.
- Seen: the second run saves and shows both lines, and reports them as hidden. Once the first has exited, the file holds only `# x`. Neither run mentions the loss.

**2. A failed save through a link removes the link, and leaves the new line behind it.** The link leads to a known file that isn't there yet.

    mkdir tmp/d; ln -s d/real tmp/link
    strace -f -o tmp/trace -e inject=fsync:error=EIO:when=2 $S -k tmp/link -r 1

- Right: the link stays and tmp/d/real is still missing, since after a failed write "the file is as it was".
- Seen: it exits with 3 and says only `can't be written`. The link is gone, and tmp/d/real holds `send | end | chat, mail | sends | 0.60`.

**3. A failed save keeps its line without saying so, if another run or an editor has added to the file.** With a second run waiting its turn, this happened 40 times out of 40.

    echo '# x' > tmp/k
    strace -f -o tmp/trace -e inject=fsync:error=EIO:when=2:delay_enter=1000000 $S -k tmp/k -r 1 &
    sleep 0.5; echo '# note' >> tmp/k; wait; cat tmp/k

- Right: either the `send | end` line is gone, or the message says that the file may have the new lines, as README.md and NOTES.md promise of a save that can't be undone.
- Seen: it says only `can't be written`, but the line stays, and hides a collision that sends.

### For the owner to decide
These follow README.md or NOTES.md, but could hurt a user. Each was tried.
- **`-r` still appends for some worse collisions,** where the ticket says to rewrite, so the comment stays beside the outdated line. NOTES.md's open question asks only about narrowing the applications, but there are more cases:
  - The ticket's own example appends if its line has `0.50` in place of `0.7`: the collision has spread to chat, but is further apart.
  - So does a line judged as `deletes` whose collision is now closer, but only edits.
  - If "send" is listed once for chat and once for mail, with a known line for each, lowering a cost rewrites only the later line. The other gets a duplicate, though rewriting it would lose nothing.
- **A judgment of `sends` also hides a new `deletes`.** Judge "send" against a harmless "end", then make "end" delete something: it's still hidden, and the exit code is 0.
- **A known file that's cut short can hide more.** A last line that ends in `| 0.` is read as distance zero, with no warning.
- **Identical sounds can be all clear.** "go left tab", which deletes, isn't compared with "go" + "left" + "tab". Nor is "ice" + "cream" with "I" + "scream". Likewise, "go" isn't compared with "go" + a faint "a" that deletes.
- **Without a declaration,** `mial` or `mail;chat` is taken for another application, which hides the collision and exits with 0.

Two smaller things aren't documented. `-r` appends LF lines to a CR LF file, and a known file's other hard links keep the old contents.

### What was tried
- An independent brute-force model, on 1,500 histories of four runs with `-r`, changing the costs, effects, applications and order of the commands in between. The collisions, their order, the count of marks, the exit code, the lines shown and the known file's bytes all agreed, and so did the next run's report.
- 36,000 odd Unicode spellings as words and applications, through `-r`. All read back.
- Known lines with byte-order marks, CR, no last line ending, odd distances and comments that look like judgments. The edges of `-r` and `-d`.
- A known file that's a link, a pipe, a device, a folder or the commands file, and one that's replaced, removed or spoiled during the search. The report piped back in. Three runs at once, 50 times. Failing syncs, a limit on file size, and full or closed output.
- Size. 5,000 commands took 4 s, 9 s with `-d 2`, and 19 s when half of them name 80 applications. A million collisions took 13 s and 250 MB.

### What's called proved
In a scratch copy, these four slips together passed `stet prove`, so README.md now calls those jobs only tested:
- `remember` also saves every shown collision at distance zero, chosen or not.
- `append` adds text to the comment on a last line that has no line ending.
- `Costs.add_line` accepts some lines, and doesn't keep their costs.
- `read_known` checks the known file against no declaration.

## 2027-01-08, at a7b6686
A second review of the same code, looking where the first didn't. **It found no new bug.** The three above are still open.

### For the owner to decide
Each of these was seen, and could hurt a user.
- **Some slips in the files are still all clear,** with exit code 0, since what's left is a valid file:
  - A pronunciation is written for a phrase whose second word is also a sound's name, as 16 letters are. `control z K AH N T R OW L Z IY` gives "control" a first sound of Z. If "z" is listed too, "control z" counts as checked, and its collision with "controls" vanishes.
  - A list of pronunciations is cut short. With a last line of `send S EH N`, "send" no longer collides with "end".
  - A phrase begins with `#`. `#delete | * | deletes` is a comment, so it's neither checked nor listed as unchecked.
- **An empty file of costs gets no warning,** though a failed `-c <(…)` would give one. With it, README.md's example loses "send" and "end".
- **`-r` can hide a collision that wasn't meant.**
  - Running the same `-r 1` again, as from the shell's history, remembers the next collision.
  - Take `send | chat, mail | sends`, `end | * | harmless` and `end | mail | deletes`. Remembering only the collision of "send" with the harmless "end" also hides the one with the "end" that deletes. Only the counts show it.
- **An editor's line is lost if it's added in the instant before `-r` replaces the file,** even on a working disk. That took pausing the program at `renameat`, and a line added during the sync just before was kept. `stet doc io.update` names this limit, and an editor takes no lock, so it isn't counted as a bug. But NOTES.md's rule 9 makes no exception for it.
- **`-s` merges some notations' sounds without a warning.** In X-SAMPA, `s` and `S` are different sounds, but even with both listed, "sip" and "ship" are at distance 0.00, and a cost between them is refused. The tones `a1` and `a2` merge too, while `a3` doesn't. IPA is printed with its ASCII letters in capitals, so `i` appears as `I`, right above `ɪ`.
- **Some lists of commands are much slower than README.md's 8 s for 5,000.** 1,000 that begin alike, from "go to line zero" to "go to line nine nine nine", took 2 s, and 5,000 took 55 s with no collision. 5,000 that share four words took 97 s. 2,000 with eight unrelated pronunciations for every word were stopped after 100 s. The owner has 124.

One thing is only untidy: the last line writes `2,000 checked commands`, but `50000 unchecked`.

### What was tried
- 6,734 runs of `-r` with a system call failing, once or from then on, or with SIGKILL, SIGINT or SIGTERM at that call. They covered every call on files, for a new file, an append and a rewrite, and the last two through a link. The file was always wholly old or wholly new, and a failed read never gave a short report. Where the file was still old, the next run saved it and left no stray file.
- 31,270 printed tables in IPA, wide and combining characters, with `-s` and two overlapping lists. An independent check found that their columns line up, their sounds are listed pronunciations and their costs add up.
- 6,000 runs with damage to one of the five files, such as stray bytes, huge numbers and 70 KB lines. None panicked or printed an escape character, and no refusal changed the known file.
- CMUdict's entries for punctuation, odd spellings of a cost, and a huge `-d`.
- Inputs from pipes, including one byte at a time. Known files with 255-byte, non-UTF-8 and other odd names. Their mode and extended attributes are kept. A run through a link waited 12 s for another's lock, and kept its line.
- 20,000 warnings into a slow reader, 50,000 unchecked commands, 300 applications for each command, one core, and eight open files. With a cost for every two vowels and every two consonants, 5,000 commands gave 900,000 collisions in 33 s.

A file that the user may not write was only tried by injecting the error, since the review ran as root.
