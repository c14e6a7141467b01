{"requests":[{"id":1008,"text":"From: Marisol Vega <marisol@valleycrest.example>\nDate: Fri, 8 Jan 2027 07:00:00 -0800\nSubject: Tender 88300\n\nPICKUP 1\nAddress: Acme, 15 Mill Rd, Fresno, CA 93706\nReady: 1/12 6-9am\nPallets: 10\nWeight: 9,000 lbs\n\nDELIVERY 1\nAddress: Bolt, 20 Bay St, Reno, NV 89502\nDue: 1/14 6-9am\nPallets: 10\nWeight: 9,000 lbs","received":"2027-01-08","trailer_id":1,"order":[],"released":[[{"kind":"pickup","address":"Acme, 15 Mill Rd, Fresno, CA 93706","window":{"opens":{"date":"2027-01-12","minute":360},"closes":{"date":"2027-01-12","minute":540}},"pallets":10,"grams":4082331,"heading":{"line":4,"start":0,"end":6},"sources":[{"field":"address","label":{"line":5,"start":0,"end":7},"value":[{"line":5,"start":9,"end":43}]},{"field":"window","label":{"line":6,"start":0,"end":5},"value":[{"line":6,"start":7,"end":17}]},{"field":"pallets","label":{"line":7,"start":0,"end":7},"value":[{"line":7,"start":9,"end":11}]},{"field":"weight","label":{"line":8,"start":0,"end":6},"value":[{"line":8,"start":8,"end":17}]}]},{"kind":"delivery","address":"Bolt, 20 Bay St, Reno, NV 89502","window":{"opens":{"date":"2027-01-14","minute":360},"closes":{"date":"2027-01-14","minute":540}},"pallets":10,"grams":4082331,"heading":{"line":10,"start":0,"end":8},"sources":[{"field":"address","label":{"line":11,"start":0,"end":7},"value":[{"line":11,"start":9,"end":40}]},{"field":"window","label":{"line":12,"start":0,"end":3},"value":[{"line":12,"start":5,"end":15}]},{"field":"pallets","label":{"line":13,"start":0,"end":7},"value":[{"line":13,"start":9,"end":11}]},{"field":"weight","label":{"line":14,"start":0,"end":6},"value":[{"line":14,"start":8,"end":17}]}]}],{"id":1,"name":"53′ van","max_pallets":26,"max_pounds":45000}],"is_sample":false}],"layouts":[{"id":4,"name":"Valley Crest","company":"valleycrest.example","headings":[{"kind":"pickup","text":"Pickup"},{"kind":"delivery","text":"Delivery"}],"wordings":[{"field":"address","labels":[{"field":"address","place":"colon","text":"Address"}]},{"field":"window","labels":[{"field":"window","place":"colon","text":"Ready"}]},{"field":"window","labels":[{"field":"window","place":"colon","text":"Due"}]},{"field":"pallets","labels":[{"field":"pallets","place":"colon","text":"Pallets"}]},{"field":"weight","labels":[{"field":"weight","place":"colon","text":"Weight"}]}],"wrapping":[],"habits":{"is_day_first":false,"has_decimal_comma":false}}],"trailers":[{"id":1,"name":"53′ van","max_pallets":26,"max_pounds":45000}],"next_load":1009,"next_id":7}
