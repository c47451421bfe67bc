# A word and its sounds, as in the CMU Pronouncing Dictionary.
a       AH0
a(2)    EY1
align   AH0 L AY1 N
apply   AH0 P L AY1
end     EH1 N D
line    L AY1 N
right   R AY1 T
select  S AH0 L EH1 K T
send    S EH1 N D
undo    AH0 N D UW1
write   R AY1 T
