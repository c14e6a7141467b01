From: Dale Ostrander <dale@prairiefeed.example>
Date: Thu, 7 Jan 2027 11:48:00 -0600
Subject: feed run next week

Hi all, need a truck for this.

Pick up 8 pallets (16,000 lbs) at Prairie Feed, 2 Elevator Rd, Salina KS on Jan 13 7-9am.
Drop 14 pallets (28,000 lbs) at Platte Co-op, 710 Rail St, York NE on Jan 14 8-11am.

Almost forgot the mineral blocks:
Pick up 6 pallets (12,000 lbs) at Cloud Salt, 45 Mill St, Concordia KS on Jan 13 1-3pm.

Dale
