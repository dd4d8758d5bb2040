# An angle with a window, slots for adjustment, a grid of vents, and more rivets in the longer size.
part vented material=steel thickness=1
base width=W depth=80
flap wall on=base edge=left height=30

cutout on=wall x=40 y=16 width=50  height=20 radius=3
slot   on=base x=20 y=20 width=6.5 height=24 to_x=W-20 max_pitch_x=25
cutout on=base x=20 y=42 width=10  height=3  to_x=W-20 pitch_x=15 to_y=58 count_y=3
hole   on=base x=10 y=70 diameter=4          to_x=W-10 count_x=N

size short W=100 N=4 quantity=10
size long  W=250 N=8
