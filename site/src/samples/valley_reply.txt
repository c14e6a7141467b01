From: Marisol Vega <marisol@valleycrest.example>
Date: Fri, 8 Jan 2027 06:15:00 -0800
Subject: RE: Tender 88190, lemons

Change of plan: Medford is off, and it all goes to Portland.

PICKUP 1
Address: Valley Crest Packing, 410 Orchard Rd, Fresno, CA 93706
Ready: Mon 1/11 8am-noon
Pallets: 18
Weight: 30,600 lbs

DELIVERY 1
Address: Rose City Produce, 61 Marine Dr, Portland, OR 97217
Due: Wed 1/13 by 10am
Pallets: 18
Weight: 30,600 lbs

On Thu, Jan 7, 2027 at 3:20 PM Marisol Vega wrote:
> DELIVERY 1
> Address: Rogue Foods, 300 Table Rock Rd, Medford, OR 97501
> Due: Tue 1/12 1-3pm
> Pallets: 6
> Weight: 10,200 lbs
