# Notes

## Open questions
SPEC.md is a brief. These are the readings that were chosen, for the owner to confirm.

- **What is a "short" command?** There is no cutoff. Any two commands are tried as a pair, since a pair that sounds like one command is short enough to matter.
- **Can a pair be one command said twice?** Yes, as in "up up". The command that the pair sounds like is always a different one.
- **Is a pair compared with another pair?** No, only with single commands. Runs of three or more aren't tried either.
- **When are commands "active together"?** When one application has all of them. One application is taken to have the focus at a time, and to keep it between the two halves of a pair.
- **Is deleting worse than sending?** Neither is worse. They share the first rank.

## Rules that must always hold
1. Commands that can never be active together are never reported as a collision.
2. Identical sound sequences score a distance of zero, wherever the word breaks fall.
3. A word with no pronunciation is listed as unchecked, and is never guessed from its spelling.
4. A collision that could delete or send something is printed before every one that couldn't.
5. No collision within the distance that I asked for is left out, however I pronounce its words.
6. The sounds that are printed are a real way to say the commands, and their costs add up to the distance.

## Other rules
