part bracket material=steel thickness=2 radius=2
base width=W depth=40
flap wall on=base edge=back height=H
flap lip  on=wall edge=tip  height=15 from=10 to=W-10
hole on=base x=W/2 y=15  diameter=8
hole on=wall x=W/2 y=H/2 diameter=6.5
size short W=60 H=35   quantity=10
size tall  W=60 H=82.5 quantity=4
