From: Harbor Tile Shipping <loads@harbortile.example>
Date: Thu, 7 Jan 2027 10:02:00 -0500
Subject: Shipment request HT-2204

Stop 1 - Collection
Location:
Harbor Tile Works
77 Wharf Ave
Savannah, GA 31408
Dock time: 2027-01-12 1300-1500
Units: 12 plts | Gross wt: 11,400 kg

Stop 2 - Unloading
Location:
Palmetto Interiors
58 Meeting St
Charleston, SC 29403
Dock time: 2027-01-13 0800-1000
Units: 10 plts | Gross wt: 9,500 kg
