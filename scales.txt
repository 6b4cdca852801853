# Scales to start from. README.md describes the layout.
#
# The first five follow the usual formulas. Makers differ, above all in toe room and in the sizes
# that they offer, so check them against the charts that you work from. They have no width tables,
# since those differ from maker to maker.

[UK]
unit = in
start = size 0 at 8 1/3
step = 1/3
toe room = 2/3
sizes = 1 to 13 by 1/2; 14 to 15

[US-men]
unit = in
start = size 0 at 8
step = 1/3
toe room = 2/3
sizes = 2 to 14 by 1/2; 15 to 16

[US-women]
unit = in
start = size 0 at 7 2/3
step = 1/3
toe room = 2/3
sizes = 3 to 15 by 1/2

[EU]
unit = cm
start = size 0 at 0
step = 2/3
toe room = 1 1/3
sizes = 16 to 50 by 1/2

[Mondopoint]  # This numbers the foot itself, so it has no toe room.
unit = mm
start = size 0 at 0
step = 1
toe room = 0
sizes = 100 to 320 by 5

[Example]  # This one is made up, to show a width table.
unit = mm
start = size 36 at 240
step = 6 2/3
toe room = 15
sizes = 36 to 46
widths 41 = narrow: 228 to 235; medium: 236 to 243; wide: 244 to 251
widths 42 = narrow: 232 to 239; medium: 240 to 247; wide: 248 to 255
widths 43 to 44 = medium: 245 to 253; wide: 254 to 262
