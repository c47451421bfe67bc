# Two sounds, and the cost of hearing either as the other. Anything else costs 1.
# These are guesses, so lower the ones that your recognizer gets wrong.
T  D   0.3
T  K   0.4
T  P   0.4
P  K   0.4
L  R   0.5
N  D   0.6
AH EH  0.4
EH EY  0.4

# A dash means that the sound is easily dropped or added.
AH -   0.4
T  -   0.5
D  -   0.5
S  -   0.6
