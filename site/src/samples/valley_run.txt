From: Marisol Vega <marisol@valleycrest.example>
Date: Fri, 8 Jan 2027 07:42:00 -0800
Subject: Tender 88213, citrus to Nevada and Utah

Morning! Two pickups and three drops on this one.

PICKUP 1
Address: Valley Crest Packing, 410 Orchard Rd, Fresno, CA 93706
Ready: Tue 1/12 6-9am
Pallets: 14
Weight: 23,800 lbs

PICKUP 2
Address: Delta Cold Storage, 88 Levee Way, Stockton, CA 95206
Ready: Tue 1/12 1-4pm
Pallets: 10
Weight: 16,500 lbs

DELIVERY 1
Address: Sierra Grocers DC, 1500 Vista Blvd, Sparks, NV 89434
Due: Wed 1/13 5-8am
Pallets: 9
Weight: 15,300 lbs

DELIVERY 2
Address: Ruby Market, 220 Idaho St, Elko, NV 89801
Due: Wed 1/13 2-5pm
Pallets: 3
Weight: 5,100 lbs

DELIVERY 3
Address: Wasatch Foods, 975 S 4400 W, Salt Lake City, UT 84104
Due: Thu 1/14 appt 7:30am
Pallets: 12
Weight: 19,900 lbs

Thanks,
Marisol
