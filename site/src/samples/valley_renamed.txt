From: Theo Park <theo@valleycrest.example>
Date: Thu, 7 Jan 2027 16:05:00 -0800
Subject: Tender 88177, mandarins to Phoenix

Covering for Marisol today.

PICKUP 1
Address: Valley Crest Packing, 410 Orchard Rd, Fresno, CA 93706
Ready: Thu 1/14 7-11am
Skid count: 20
Weight: 33,000 lbs

DELIVERY 1
Address: Saguaro Wholesale, 4100 W Buckeye Rd, Phoenix, AZ 85009
Due: Fri 1/15 6-10am
Skid count: 20
Weight: 33,000 lbs

Theo
