# Reviews

## 2027-01-08, at 53d3e4e
Three bugs, all in an `-r` whose disk fails late in the save. None was found on a working disk.

### Bugs
Each was seen in the built program, with strace making one sync fail. Here `$S` is

    S="tmp/main examples/commands.txt -p examples/pronunciations.txt -c examples/costs.txt -d 0.6"

**1. A failed save can erase the judgments that another run has saved.** The timing is narrow, so the first run is paused for a second before it last opens the known file. That was `openat2` number 23. The count depends on the paths, and tmp/trace shows it.

    echo '# x' > tmp/k
    strace -f -o tmp/trace -e inject=fsync:error=EIO:when=2 \
      -e inject=openat2:delay_enter=1000000:when=23 $S -k tmp/k -r 1 &
    sleep 0.5; $S -k tmp/k -r minor; wait; cat tmp/k

- Right: the second run's two `align` lines stay. NOTES.md's rule 9 says that no judgment is ever lost, and README.md that two runs at once keep each other's lines.
- Seen: the second run saves and shows both lines, and reports them as hidden. Once the first has exited, the file holds only `# x`. Neither run mentions the loss.

**2. A failed save through a link removes the link, and leaves the new line behind it.** The link leads to a known file that isn't there yet.

    mkdir tmp/d; ln -s d/real tmp/link
    strace -f -o tmp/trace -e inject=fsync:error=EIO:when=2 $S -k tmp/link -r 1

- Right: the link stays and tmp/d/real is still missing, since after a failed write "the file is as it was".
- Seen: it exits with 3 and says only `can't be written`. The link is gone, and tmp/d/real holds `send | end | chat, mail | sends | 0.60`.

**3. A failed save keeps its line without saying so, if another run or an editor has added to the file.** With a second run waiting its turn, this happened 40 times out of 40.

    echo '# x' > tmp/k
    strace -f -o tmp/trace -e inject=fsync:error=EIO:when=2:delay_enter=1000000 $S -k tmp/k -r 1 &
    sleep 0.5; echo '# note' >> tmp/k; wait; cat tmp/k

- Right: either the `send | end` line is gone, or the message says that the file may have the new lines, as README.md and NOTES.md promise of a save that can't be undone.
- Seen: it says only `can't be written`, but the line stays, and hides a collision that sends.

### For the owner to decide
These follow README.md or NOTES.md, but could hurt a user. Each was tried.
- **`-r` still appends for some worse collisions,** where the ticket says to rewrite, so the comment stays beside the outdated line. NOTES.md's open question asks only about narrowing the applications, but there are more cases:
  - The ticket's own example appends if its line has `0.50` in place of `0.7`: the collision has spread to chat, but is further apart.
  - So does a line judged as `deletes` whose collision is now closer, but only edits.
  - If "send" is listed once for chat and once for mail, with a known line for each, lowering a cost rewrites only the later line. The other gets a duplicate, though rewriting it would lose nothing.
- **A judgment of `sends` also hides a new `deletes`.** Judge "send" against a harmless "end", then make "end" delete something: it's still hidden, and the exit code is 0.
- **A known file that's cut short can hide more.** A last line that ends in `| 0.` is read as distance zero, with no warning.
- **Identical sounds can be all clear.** "go left tab", which deletes, isn't compared with "go" + "left" + "tab". Nor is "ice" + "cream" with "I" + "scream". Likewise, "go" isn't compared with "go" + a faint "a" that deletes.
- **Without a declaration,** `mial` or `mail;chat` is taken for another application, which hides the collision and exits with 0.

Two smaller things aren't documented. `-r` appends LF lines to a CR LF file, and a known file's other hard links keep the old contents.

### What was tried
- An independent brute-force model, on 1,500 histories of four runs with `-r`, changing the costs, effects, applications and order of the commands in between. The collisions, their order, the count of marks, the exit code, the lines shown and the known file's bytes all agreed, and so did the next run's report.
- 36,000 odd Unicode spellings as words and applications, through `-r`. All read back.
- Known lines with byte-order marks, CR, no last line ending, odd distances and comments that look like judgments. The edges of `-r` and `-d`.
- A known file that's a link, a pipe, a device, a folder or the commands file, and one that's replaced, removed or spoiled during the search. The report piped back in. Three runs at once, 50 times. Failing syncs, a limit on file size, and full or closed output.
- Size. 5,000 commands took 4 s, 9 s with `-d 2`, and 19 s when half of them name 80 applications. A million collisions took 13 s and 250 MB.

### What's called proved
In a scratch copy, these four slips together passed `stet prove`, so README.md now calls those jobs only tested:
- `remember` also saves every shown collision at distance zero, chosen or not.
- `append` adds text to the comment on a last line that has no line ending.
- `Costs.add_line` accepts some lines, and doesn't keep their costs.
- `read_known` checks the known file against no declaration.
