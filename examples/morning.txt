# A morning class, of about 20 minutes
CHILD, (CAT COW) x5, DD, FOLD 5, TAD 3

# Sun salutations
(REACH FOLD PLANK COBRA DD FOLD TAD) x3

# Standing
(DD, LUNGE R, W1 R, W2 R, TRI R,
 FOLD PLANK COBRA) ~
DD FOLD, TREE R ~

# Cooling down
CHILD, (DD 2, PIG R) ~, TWIST R ~
SAV
