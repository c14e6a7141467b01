[
  {"name": "one line of labels", "sender": "valleycrest.example", "parts": [["PICKUP 1\n", 1], ["Weight: 1 ", 9989]]},
  {"name": "labels with no figures", "sender": "valleycrest.example", "parts": [["PICKUP\n", 1], ["Weight: a, ", 9081]]},
  {"name": "labels after their numbers", "sender": "prairiefeed.example", "parts": [["Drop ", 1], ["1 lbs ", 16649]]},
  {"name": "small words as labels", "sender": "prairiefeed.example", "parts": [["Drop 1 ", 1], ["on ", 33297]]},
  {"name": "lines of 100 labels", "sender": "valleycrest.example", "parts": [["PICKUP\n", 1], ["Due:Due:Due:Due:Due:Due:Due:Due:Due:Due:Due:Due:Due:Due:Due:Due:Due:Due:Due:Due:Due:Due:Due:Due:Due:Due:Due:Due:Due:Due:Due:Due:Due:Due:Due:Due:Due:Due:Due:Due:Due:Due:Due:Due:Due:Due:Due:Due:Due:Due:Due:Due:Due:Due:Due:Due:Due:Due:Due:Due:Due:Due:Due:Due:Due:Due:Due:Due:Due:Due:Due:Due:Due:Due:Due:Due:Due:Due:Due:Due:Due:Due:Due:Due:Due:Due:Due:Due:Due:Due:Due:Due:Due:Due:Due:Due:Due:Due:Due:Due:\n", 249]]},
  {"name": "a label on each line", "sender": "valleycrest.example", "parts": [["PICKUP\n", 1], ["Due:\n", 19978]]},
  {"name": "labels set apart", "sender": "valleycrest.example", "parts": [["PICKUP\n", 1], ["Due:1\n\n", 14270]]},
  {"name": "200 stops", "sender": "valleycrest.example", "parts": [["PICKUP\nAddress: A, 1 Mill Rd\nReady: 1/12\nPallets: 1\nWeight: 9 lbs\nDELIVERY\nAddress: B, 2 Bay St\nDue: 1/14\nPallets: 1\nWeight: 9 lbs\n\n", 100]]},
  {"name": "whole stops", "sender": "valleycrest.example", "parts": [["PICKUP\nAddress: A, 1 Mill Rd\nReady: 1/12\nPallets: 1\nWeight: 9 lbs\nDELIVERY\nAddress: B, 2 Bay St\nDue: 1/14\nPallets: 1\nWeight: 9 lbs\n\n", 756]]},
  {"name": "whole stops with no sender", "sender": "", "parts": [["PICKUP\nAddress: A, 1 Mill Rd\nReady: 1/12\nPallets: 1\nWeight: 9 lbs\nDELIVERY\nAddress: B, 2 Bay St\nDue: 1/14\nPallets: 1\nWeight: 9 lbs\n\n", 756]]},
  {"name": "whole stops to teach", "sender": "unknown.example", "parts": [["PICKUP\nAddress: A, 1 Mill Rd\nReady: 1/12\nPallets: 1\nWeight: 9 lbs\nDELIVERY\nAddress: B, 2 Bay St\nDue: 1/14\nPallets: 1\nWeight: 9 lbs\n\n", 756]]},
  {"name": "bare headings", "sender": "nordlac.example", "parts": [["PU\n", 33300]]},
  {"name": "bare headings with no sender", "sender": "", "parts": [["PU\n", 33300]]},
  {"name": "headings to guess", "sender": "unknown.example", "parts": [["PU %:a\n", 11100]]},
  {"name": "a few hundred headings to guess", "sender": "unknown.example", "parts": [["PU %:a\n", 500]]},
  {"name": "blank lines", "sender": "valleycrest.example", "parts": [["PICKUP\nAddress: A, 1 Mill Rd\nReady: 1/12\nPallets: 1\nWeight: 9 lbs\nDELIVERY\nAddress: B, 2 Bay St\nDue: 1/14\nPallets: 1\nWeight: 9 lbs\n\n", 1], ["\n", 99767], ["a", 1]]},
  {"name": "short lines", "sender": "valleycrest.example", "parts": [["PICKUP\nAddress: A, 1 Mill Rd\nReady: 1/12\nPallets: 1\nWeight: 9 lbs\nDELIVERY\nAddress: B, 2 Bay St\nDue: 1/14\nPallets: 1\nWeight: 9 lbs\n\n", 1], ["a\n", 49884]]},
  {"name": "short lines with no sender", "sender": "", "parts": [["PICKUP\nAddress: A, 1 Mill Rd\nReady: 1/12\nPallets: 1\nWeight: 9 lbs\nDELIVERY\nAddress: B, 2 Bay St\nDue: 1/14\nPallets: 1\nWeight: 9 lbs\n\n", 1], ["a\n", 49884]]},
  {"name": "quoted lines", "sender": "valleycrest.example", "parts": [["PICKUP\nAddress: A, 1 Mill Rd\nReady: 1/12\nPallets: 1\nWeight: 9 lbs\nDELIVERY\nAddress: B, 2 Bay St\nDue: 1/14\nPallets: 1\nWeight: 9 lbs\n\n", 1], [">\n", 49884]]},
  {"name": "lines like a header", "sender": "valleycrest.example", "parts": [["PICKUP\nAddress: A, 1 Mill Rd\nReady: 1/12\nPallets: 1\nWeight: 9 lbs\nDELIVERY\nAddress: B, 2 Bay St\nDue: 1/14\nPallets: 1\nWeight: 9 lbs\n\n", 1], ["De:\n", 24942]]},
  {"name": "warnings of canceling", "sender": "valleycrest.example", "parts": [["PICKUP\nAddress: A, 1 Mill Rd\nReady: 1/12\nPallets: 1\nWeight: 9 lbs\nDELIVERY\nAddress: B, 2 Bay St\nDue: 1/14\nPallets: 1\nWeight: 9 lbs\n\n", 1], ["canceled\n", 11085]]},
  {"name": "warnings of addresses", "sender": "valleycrest.example", "parts": [["PICKUP\n", 1], ["Address:a\nb\n", 8324]]},
  {"name": "an address of many lines", "sender": "valleycrest.example", "parts": [["PICKUP\nAddress: a\n", 1], [" a\n", 33294]]},
  {"name": "one line of words", "sender": "valleycrest.example", "parts": [["PICKUP\nAddress: ", 1], ["é ", 33294]]},
  {"name": "one long label", "sender": "unknown.example", "parts": [["a ", 49948], [": 1", 1]]},
  {"name": "one line of symbols", "sender": "valleycrest.example", "parts": [["PICKUP\nAddress: a", 1], [".", 99883]]},
  {"name": "one long number", "sender": "prairiefeed.example", "parts": [["Drop ", 1], ["1,", 49945], ["1 lbs", 1]]},
  {"name": "one long window", "sender": "valleycrest.example", "parts": [["PICKUP\nDue: ", 1], ["mon ", 24972]]},
  {"name": "rows", "sender": "nordlac.example", "parts": [["Type|Site|Slot|Skids|Gross (kg)\n", 1], ["PU|a,b|12/1|1|1\n", 6241]]},
  {"name": "rows with no heading", "sender": "nordlac.example", "parts": [["Type|Site|Slot|Skids|Gross (kg)\nPU|a,b|12/1|1|1\n", 1], ["a|1|||\n", 14264]]},
  {"name": "one row of cells", "sender": "nordlac.example", "parts": [["PU", 1], ["|a", 49949]]},
  {"name": "rows of 100 cells", "sender": "nordlac.example", "parts": [["Site|", 99], ["Site\nPU", 1], ["|1", 99], ["\na|||||||||||||||||||||||||||||||||||||||||||||||||||||||||||||||||||||||||||||||||||||||||||||||||||", 980]]},
  {"name": "a column's long name", "sender": "nordlac.example", "parts": [["Type|Site", 1], [".", 50000], ["|Slot\nPU|1|1\n", 1], ["a|1|\n", 9950]]},
  {"name": "headings to guess among short lines", "sender": "unknown.example", "parts": [["PU %:a\n", 50], ["a\n", 49700]]},
  {"name": "headings to guess among labels", "sender": "valleycrest.example", "parts": [["PU %:a\n", 50], ["Due:\n", 19880]]},
  {"name": "headings to guess beside many cells", "sender": "nordlac.example", "parts": [["PU %:a\n", 50], ["PU", 1], ["|a", 5000]]},
  {"name": "199 estimates", "sender": "valleycrest.example", "parts": [["PICKUP\nAddress: A, 1 Mill Rd\nReady: 1/12\nPallets: 199\nWeight: 40,000 lbs\n", 1], ["DELIVERY\nAddress: B %, 2 Bay St\nDue: 1/14\nPallets: 1\n", 199], ["\nThe carrier agrees to all of the terms.", 2200]]},
  {"name": "thousands of estimates", "sender": "valleycrest.example", "parts": [["PICKUP\nAddress: A, 1 Mill Rd\nReady: 1/12\nPallets: 199\nWeight: 40,000 lbs\n", 1], ["DELIVERY\nPallets:1\n", 5250]]},
  {"name": "estimates under a column's long name", "sender": "nordlac.example", "parts": [["Type|Site|Slot|Skids", 1], [".", 90000], ["|Gross (kg)\nPU|A, 1 Mill Rd|12/1|199|18000\n", 1], ["DEL|B %, 2 Bay St|13/1|1|\n", 199]]},
  {"name": "a total on each line", "sender": "valleycrest.example", "parts": [["PICKUP\nAddress: A, 1 Mill Rd\nReady: 1/12\nPallets: 199\nWeight: 40,000 lbs\n", 1], ["Total pallets:199\n", 5540]]},
  {"name": "totals above every stop", "sender": "valleycrest.example", "parts": [["Pallets:1\n", 9980], ["PICKUP\nAddress: A, 1 Mill Rd\nReady: 1/12\nPallets: 199\nWeight: 40,000 lbs\n", 1]]},
  {"name": "totals inside thousands of pickups", "sender": "valleycrest.example", "parts": [["PICKUP\nTotal pallets:1\n", 4340]]},
  {"name": "totals inside one of two pickups", "sender": "valleycrest.example", "parts": [["PICKUP\n", 2], ["Total pallets:199\n", 5540]]},
  {"name": "one line of totals", "sender": "valleycrest.example", "parts": [["PICKUP\nAddress: A, 1 Mill Rd\nReady: 1/12\nPallets: 199\nWeight: 40,000 lbs\n", 1], ["Total weight ", 7670]]},
  {"name": "totals inside addresses", "sender": "prairiefeed.example", "parts": [["Drop ", 1], ["at total ", 11090]]},
  {"name": "sentences with no heading", "sender": "prairiefeed.example", "parts": [["Drop at A, 1 Mill Rd on 1/12\n", 1], ["at B, 2 on 1/12\n", 6230]]},
  {"name": "renamed columns", "sender": "nordlac.example", "parts": [["Type|Site", 1], ["|lb", 99], ["\nPU|a", 1], ["|1", 99], ["\na|1|1|1|1|1|1|1|1|1|1|1|1|1|1|1|1|1|1|1|1|1|1|1|1|1|1|1|1|1|1|1|1|1|1|1|1|1|1|1|1|1|1|1|1|1|1|1|1|1|1|1|1|1|1|1|1|1|1|1|1|1|1|1|1|1|1|1|1|1|1|1|1|1|1|1|1|1|1|1|1|1|1|1|1|1|1|1|1|1|1|1|1|1|1|1|1|1|1|1|1", 490]]},
  {"name": "an address of many parts", "sender": "valleycrest.example", "parts": [["PICKUP\nAddress: a", 1], ["|a", 49900], ["|Reno NV 89502\nReady: 1/12", 1]]},
  {"name": "doubtful times in many cells", "sender": "nordlac.example", "parts": [["Type|Site|Slot", 1], ["|hr|po", 7600], ["\nPU|a,b|12/1", 1], ["|a|1200", 7600]]},
  {"name": "rows under a long name for hours", "sender": "nordlac.example", "parts": [["Type|Site|Slot|Open", 1], [".", 50000], ["\nPU|a|1|7", 5500]]},
  {"name": "sentences under a stop to skip", "sender": "prairiefeed.example", "parts": [["Drop 1 pallets\n", 1], ["so drop at a on b 1\n", 4990]]},
  {"name": "figures under a stop to skip", "sender": "valleycrest.example", "parts": [["PICKUP\nAddress: a", 1], [" 1-2,", 9990], ["\n1 a", 12400]]}
]
