COULD DELETE OR SEND SOMETHING

1. "send" sounds like "end" in chat and mail, at distance 0.60
   line 7, sends     S    EH  N  D
   line 8, harmless  -    EH  N  D
   cost              0.6

COULD EDIT SOMETHING

2. "align" sounds like "a" + "line" in editor, at distance 0.00
   line 4, edits                     AH  L  AY  N
   line 5, edits + line 6, harmless  AH  L  AY  N

3. "align" sounds like "line" in editor, at distance 0.40
   line 4, edits     AH   L  AY  N
   line 6, harmless  -    L  AY  N
   cost              0.4

UNCHECKED

"kubectl" has no pronunciation, in:
   "kubectl apply" (line 11, sends)

Applications: browser (1), chat (1), editor (5), mail (1), terminal (1)
3 collisions among 9 checked commands, with 1 unchecked.
