[UK]
unit = in
start = size 0 at 8 1/3
step = 1/3
toe room = 2/3
sizes = 1 to 13 by 1/2
fittings 8 = E: 9; F: 9 1/4; G: 9 1/2    # one size, and each fitting's one girth in it
girth step = 1/4                         # how much every girth grows for each whole size

[EU]
unit = cm
start = size 0 at 0
step = 2/3
toe room = 1 1/3
sizes = 36 to 48
fittings 42 = 6: 23.5; 7: 24; 8: 24.5
girth step = 5 mm
