# soundalike

Finds voice commands that sound alike, or that sound like two others run together. It prints each collision with its sounds aligned, and puts those that could delete or send something first.

    stet build -o tmp/soundalike
    tmp/soundalike examples/commands.txt -p examples/pronunciations.txt -c examples/costs.txt -d 0.6

```text
COULD DELETE OR SEND SOMETHING

1. "send" sounds like "end" in chat and mail, at distance 0.60
   line 7, sends     S    EH  N  D
   line 8, harmless  -    EH  N  D
   cost              0.6

COULD EDIT SOMETHING

2. "align" sounds like "a" + "line" in editor, at distance 0.00
   line 4, edits                     AH  L  AY  N
   line 5, edits + line 6, harmless  AH  L  AY  N

3. "align" sounds like "line" in editor, at distance 0.40
   line 4, edits     AH   L  AY  N
   line 6, harmless  -    L  AY  N
   cost              0.4

UNCHECKED

"kubectl" has no pronunciation, in:
   "kubectl apply" (line 11, sends)

Applications: browser (1), chat (1), editor (5), mail (1), terminal (1)
3 collisions among 9 checked commands, with 1 unchecked.
```

The distance is the least total cost of the sounds that have to be swapped, dropped or added, over every way to pronounce the words. Collisions up to `-d` (`--max-distance`) are reported. That's 1 by default, which is one unrelated sound. Within a heading, the closest come first.

It exits with 0 if all is clear, 1 if there's a collision or an unchecked word, 2 for bad input, and 3 if the report couldn't be written.

## The files
All three are UTF-8 text, in which case doesn't matter, and a `#` at the start of a word begins a comment.

**Commands** have a phrase, the applications in which it's active, and its effect. `*` means every application, and an application's name has no spaces. The effect is `deletes`, `sends`, `edits` or `harmless`.

    send it | mail, chat | sends
    go up   | *          | harmless

**Pronunciations** (`-p`) have a word and its sounds, in the format of the CMU Pronouncing Dictionary, which isn't included. List a word again for another way to say it. Repeat `-p` to add a list of your own words to a large one.

    read     R IY1 D
    read(2)  R EH1 D

**Costs** (`-c`) have two sounds, and a cost from 0 to 1 for hearing either as the other. A dash stands for a dropped or added sound. Any mistake that isn't listed costs 1.

    M N 0.3
    T - 0.5

## What's proved
These hold for any commands, pronunciations and costs, once they've been read.
- The commands in a collision are all active in some one application.
- If a command can be said with the same sounds as another, or as a pair, and they're active together, comparing them gives a collision at distance zero, wherever the word breaks fall. That the search gets to each such comparison is only tested.
- A command is set aside as unchecked exactly when one of its words has no pronunciation, and those words are named. Every other command's words get just the pronunciations that are listed for them.
- In the ranking, no collision that could delete or send something comes after one that couldn't.

## What's only tested
- That no collision within the distance is missed, that distances above zero are right, and the rest of the order. These are compared with a slow model that tries every combination, on generated commands.
- That the aligned sounds are real pronunciations, whose costs add up to the distance.
- Reading the files, and printing the report.
- Speed. With a list of 135,000 words on four cores, 500 commands took 0.2 s and 5,000 took 10 s. The time grows with the square of the number of commands.
