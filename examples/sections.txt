= Warm-up
CHILD, DD
= Standing @ 1:00
W2 R ~, FOLD
= Savasana @ -2:00
SAV
