# Reviews

## 2027-01-08, of d5f05de

I drove the built page in Chromium with about 150 emails, as labelled lines, tables and sentences, under both settings for pallets and weight. These worked: skipping with moves, reloads, corrections, lessons, release, recall, Undo and two tabs; teaching L-1006; the CSV and copied rows, with formulas in them; a .eml with another inside it; 200 stops (1.1 s to paste); and full storage, which gives a notice. Nothing panicked, and no ready load's pallets failed to balance.

Each input below is pasted at a first visit, under a header dated Fri, 8 Jan 2027, from the sender's domain that's named. "Email E" is this, from valleycrest.example:

    PICKUP 1
    Address: Acme, 15 Mill Rd, Fresno, CA 93706
    Ready: 1/12 6-9am
    Pallets: 10
    Weight: 9,000 lbs

    DELIVERY 1
    Address: Bolt, 20 Bay St, Reno, NV 89502
    Due: 1/14 6-9am
    Pallets: 10
    Weight: 9,000 lbs

### Bugs, worst first

**1. Skipping one stop drops the live stops under it, if their headings aren't known.** From prairiefeed.example, paste this and skip Barn:

    Pick up 8 pallets (16,000 lbs) at Mill, 2 Elevator Rd, Salina KS on Jan 13 7-9am.
    Drop 8 pallets (16,000 lbs) at Co-op, 710 Rail St, York NE on Jan 14 8-11am.
    Pick up 2 pallets (3,000 lbs) at Barn, 4 Elm Rd, Hays KS on Jan 14 1-3pm. CANCELED
    Instead pick up 3 pallets (4,500 lbs) at Shed, 6 Ash Rd, York NE on Jan 14 1-3pm.
    Then drop 3 pallets (4,500 lbs) at Bolt, 20 Bay St, Omaha NE on Jan 15 8-11am.

- Right: held for Shed, as it is when Barn's line is deleted. The ticket says that only the dispatcher skips a stop, and that the sheet has every other. README.md says that a stop with no known heading holds the load "even straight under a skipped one". Its exception names labelled lines, but turns out to take in whole sentences and table rows.
- Seen: "Ready to release. 2 stops. 8 pallets on, 8 off", with no warning. Shed and Bolt are on no card, and the skipped card has no values at all.
- A table does the same, from nordlac.example, with "P/U" and "Drop" rows under a skipped "DEL" row.
- With "may be given once", one such row is enough. Take the rows PU (12 skids), DEL (skipped), "Drop" (5) and DEL (empty cells). It's ready with all 12 at the last stop, and only the usual warning about a skip.

**2. "12 noon" is read as midnight to noon.** In E, write "Ready: 1/12 after 12 noon".

- Right: 12:00–23:59, as "after noon" gives, or else held.
- Seen: ready with no warning, and the driver's sheet says "Tue Jan 12, 00:00–12:00", which is just when the freight isn't ready. "1/12 12 noon", "1/12 12:00 noon" and "1/12 from 12:00 noon" give that window too.

**3. A weight for each pallet passes for the stop's, so an overweight load is ready.** From prairiefeed.example:

    Pick up 24 pallets (2,000 lbs for each pallet) at Mill, 2 Elevator Rd, Salina KS on Jan 13 7-9am.
    Drop 24 pallets (2,000 lbs for each pallet) at Co-op, 710 Rail St, York NE on Jan 14 8-11am.

- Right: held, as "2,000 lbs each" is. That's 48,000 lb, and the van carries 45,000.
- Seen: ready with no warning, at "2,000 lb at its heaviest". So are "2,000 lbs a piece", "2,000 lbs x 24" and "2,000 lbs. per tote", though "2,000 lbs per tote" is held.

**4. An address is cut off at "|", "•" or a tab.** In E, write "Address: Acme DC 2 | 15 Mill Rd | Fresno, CA".

- Right: the whole address, or a hold or a warning, as a part that's left out on the next line gets. A driver can't find the stop.
- Seen: ready with no warning, and the address is "Acme DC 2". "Acme, 15 Mill Rd • Fresno CA" loses its city.

**5. A "pm" that wraps to the next line is lost.** In E, write "Ready: 1/12 7-9", and "pm" on the line under it.

- Right: 19:00–21:00, or a hold or a warning, as README.md gives for other times that a mail program wraps.
- Seen: ready with no warning, at 07:00–09:00. A sentence that wraps there in a format=flowed .eml gets that window too, with only a warning about its address.

**6. One appointment that's given in two zones becomes a long window.** In E, write "Ready: 1/12 2pm ET (1pm CT)".

- Right: at 14:00, or held, as the list "8am, 2pm" is. Nothing there says that the dock is open until the next day.
- Seen: ready with no warning, at "Tue Jan 12, 14:00 – Wed Jan 13, 13:00". Likewise "2027-01-12 14:00 -0800" closes at 08:00 the next day, "1/12 8am (2 hrs)" is 08:00–14:00, and "1/12 8am 2pm" is too.

**7. A second table can be read by the first one's column positions.** From nordlac.example:

    Type | Site | Slot | Skids | Gross (kg)
    PU | Mill, 12 rue du Quai, Windsor, QC | 12/01/2027 07h00-09h00 | 12 | 6 000
    DEL | Maple, 55 Pine St, Burlington, VT | 13/01/2027 08h00-10h00 | 12 | 6 000

    Day 2 | Type | Site | Slot | Skids | Gross (lb)
    PU | Depot, 480 rue King, Sherbrooke, QC | 14/01/2027 10h30-12h00 | 8 | 4 000
    DEL | Cole, 3 Oak St, Troy, NY | 15/01/2027 14h00-17h00 | 8 | 4 000

- Right: held, as it is without "Day 2 |". SPEC.md says that an email with a missing label is held, and not read by position.
- Seen: ready with no warning, and the 4,000 lb is 8,818 lb. It's the same with "Day 2 | Site | Slot | Skids | Gross (lb)" straight under a skipped row.

### For the owner to decide

README.md gives or implies each of these limits. I tried each, and the load was ready with no warning unless the line says otherwise.

- **A skip silences a later "canceled".** Add a last stop to E, and under it a blank line and "Update: the whole load is canceled." The warning about that line goes when the last stop is skipped. So does one for any sentence under a bare "DELIVERY 2 - CANCELED" and a blank line.
- **A stop's own total passes for the load's** ("may be given once"). "Drop 6 pallets, total 12,000 lbs" and a 3,000 lb drop give 12,000 lb at the pickup and 9,000 at that drop, where 15,000 and 12,000 are meant. A 9,000 lb pickup became 7,200 when its total was under a blank line, or after "Totals".
- **A skipped last delivery's own total stays.** With "Total weight: 3,600 lbs" as its last line, it holds a 9,000 lb load, though the ticket says that a skipped stop gives no hold. If no other stop has a weight, the load is ready at 3,600 lb, with the usual warning about a skip.
- **A skipped pickup's freight goes to one that lacks a figure.** With a total of 12 pallets, skipping a pickup of 2 raises the other from 10 to 12. There's the usual warning, but README.md says that such a skip holds the load.
- **Stops can be missed with no skip at all.** After a blank line, "Then pick up 3 skids (2,000 kg) at … on …" and its "Then drop …" are left off a Prairie Feed load. So is a second leg under "our buyer writes:", which is taken for an older message.
- **Stops can be added.** "PICKUP 2 - VOID" and "DELIVERY 3 - CANCEL" stay on the load. So do the stops of an older message that's copied from Gmail's page, if no pickup or delivery is repeated.
- **Weights and counts can be too low.** "8 pallets of feed in 50 lb bags" is 50 lb, and "8 pallets of feed + 2 skids" is 8.
- **An address can be wrong or short.** A delivery with no address takes the one in a signature straight under it. "Building C, Suite 200" under a line with a ZIP code is left out, and so is an untaught "City: Fresno, CA".
- **A window can be past or too early.** E with a Date line of 8 Jan 2026 is ready, and its cards show no year. "1/12 by 12am" is "at 00:00" at the start of Jan 12, though the end of that day is likelier meant.
