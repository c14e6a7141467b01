From: Harbor Tile Shipping <loads@harbortile.example>
Date: Fri, 8 Jan 2027 09:20:00 -0500
Subject: Shipment request HT-2209

Stop 1 - Collection
Location:
Harbor Tile Works
77 Wharf Ave
Savannah, GA 31408
Dock time: 2027-01-14 0800-1100
Units: 16 plts | Gross wt: 15,200 kg

Stop 2 - Unloading
Location:
Peachtree Flooring
1900 Fulton Industrial Blvd
Atlanta, GA 30336
Dock time: 2027-01-15 0700-0900
Units: 10 plts | Gross wt: 9,500 kg

Stop 3 - Unloading
Location:
Lookout Tile & Stone
340 Riverfront Pkwy
Chattanooga, TN 37402
Dock time: 2027-01-15 1300-1600
Units: 6 plts | Gross wt: 5,700 kg
