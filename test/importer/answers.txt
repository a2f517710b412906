two inserts, as JSON, expose [(0, 0), (4, 2)]
farthest is (4, 2)
the right tangent is (0, 0)
entry_point is (6/7, 3/7)
exit_point's x is about 0.86
a move is redrawn: true
remove finds the key: true
keys_at has the moved key: true
position_of follows the move: true
size is 1
locate is boundary
a zoom's corners are [(4, 2)]
a zoom's farthest is (4, 2)
a zoom's locate is outside
a zoom's corner has no tangents: true
a zoom has a crossing: true
keys_between has the key: true
a rename is redrawn: true
keys_at has the new key: true
remove_between is redrawn: true
