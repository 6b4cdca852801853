[Workshop]
unit = in                             # mm, cm or in
start = size 0 at 8 1/3               # any one size, and the length of its last
step = 1/3                            # how much the last grows for each whole size
toe room = 15 mm                      # how much longer the last is than the foot
sizes = 3 to 12 by 1/2; 13 to 15      # the sizes on offer
widths 8 = E: 9 to 9 1/8; F: 9 1/4 to 9 3/8
widths 8 1/2 to 9 = E: 232 to 236 mm; extra wide: 250 mm
