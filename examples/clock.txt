CHILD 0:30, DD 5
PIG R 1:00-2:00 ~
SAV 5:00
