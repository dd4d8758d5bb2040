# A tray with tabs to weld inside its corners, and a mounting flange at each side.
part tray material=steel thickness=1.5
base width=W depth=D

flap front on=base edge=front height=H
flap back  on=base edge=back  height=H
flap left  on=base edge=left  height=H
flap right on=base edge=right height=H

flap front-left  on=front edge=start height=15
flap front-right on=front edge=end   height=15
flap back-left   on=back  edge=start height=15
flap back-right  on=back  edge=end   height=15

flap left-flange  on=left  edge=tip height=20 bend=down from=20 to=D-20
flap right-flange on=right edge=tip height=20 bend=down from=20 to=D-20

hole on=base         x=W/2 y=D/2 diameter=12
hole on=left-flange  x=D/2 y=12  diameter=6.5
hole on=right-flange x=D/2 y=12  diameter=6.5

size small W=160 D=100 H=30 quantity=20
size large W=300 D=200 H=45 quantity=5
