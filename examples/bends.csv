material,thickness,radius,correction,hole_clearance
steel,1.00,1.00,1.80,
steel,1.50,1.50,2.70,
steel,2.00,2.00,3.60,
steel,2.00,4.00,4.35,
aluminum,2.00,2.50,3.75,5.00
