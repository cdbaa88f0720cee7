# Abbreviation | name | standing, floor or between | sided, if it is | usual hold, if it has one
TAD   | Mountain          | standing |       | 1
REACH | Upward Salute     | standing |       | 1
W1    | Warrior I         | standing | sided | 3-8
W2    | Warrior II        | standing | sided | 3-8
TRI   | Triangle          | standing | sided | 3-8
TREE  | Tree              | standing | sided | 5-10
FOLD  | Forward Fold      | between  |       | 1
LUNGE | Low Lunge         | between  | sided | 3
DD    | Downward Dog      | between  |       | 3-6
PLANK | Plank             | floor    |       | 1
COBRA | Cobra             | floor    |       | 1
CAT   | Cat               | floor    |       | 1
COW   | Cow               | floor    |       | 1
CHILD | Child's Pose      | floor    |       | 5-12
PIG   | Pigeon            | floor    | sided | 8-20
TWIST | Reclining Twist   | floor    | sided | 5-12
SAV   | Savasana          | floor    |       | 24-60
