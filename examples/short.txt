CHILD, (CAT COW) x2, DD 3
(W2 R 4-8, TRI R) ~    # and again on the other side
SAV 12-36
