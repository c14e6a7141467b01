# Reviews

These describe the page as it was. Bugs 1 to 4 and 7 to 9 have since been mended, and so has "A skip silences a later canceled". README.md lists what remains.

## 2027-01-08, of d5f05de

I drove the built page in Chromium with about 150 emails, as labelled lines, tables and sentences, under both settings for pallets and weight. These worked: skipping with moves, reloads, corrections, lessons, release, recall, Undo and two tabs; teaching L-1006; the CSV and copied rows, with formulas in them; a .eml with another inside it; 200 stops (1.1 s to paste); and full storage, which gives a notice. Nothing panicked, and no ready load's pallets failed to balance.

Each input below is pasted at a first visit, under a header dated Fri, 8 Jan 2027, from the sender's domain that's named. "Email E" is this, from valleycrest.example:

    PICKUP 1
    Address: Acme, 15 Mill Rd, Fresno, CA 93706
    Ready: 1/12 6-9am
    Pallets: 10
    Weight: 9,000 lbs

    DELIVERY 1
    Address: Bolt, 20 Bay St, Reno, NV 89502
    Due: 1/14 6-9am
    Pallets: 10
    Weight: 9,000 lbs

### Bugs, worst first

**1. Skipping one stop drops the live stops under it, if their headings aren't known.** From prairiefeed.example, paste this and skip Barn:

    Pick up 8 pallets (16,000 lbs) at Mill, 2 Elevator Rd, Salina KS on Jan 13 7-9am.
    Drop 8 pallets (16,000 lbs) at Co-op, 710 Rail St, York NE on Jan 14 8-11am.
    Pick up 2 pallets (3,000 lbs) at Barn, 4 Elm Rd, Hays KS on Jan 14 1-3pm. CANCELED
    Instead pick up 3 pallets (4,500 lbs) at Shed, 6 Ash Rd, York NE on Jan 14 1-3pm.
    Then drop 3 pallets (4,500 lbs) at Bolt, 20 Bay St, Omaha NE on Jan 15 8-11am.

- Right: held for Shed, as it is when Barn's line is deleted. The ticket says that only the dispatcher skips a stop, and that the sheet has every other. README.md says that a stop with no known heading holds the load "even straight under a skipped one". Its exception names labelled lines, but turns out to take in whole sentences and table rows.
- Seen: "Ready to release. 2 stops. 8 pallets on, 8 off", with no warning. Shed and Bolt are on no card, and the skipped card has no values at all.
- A table does the same, from nordlac.example, with "P/U" and "Drop" rows under a skipped "DEL" row.
- With "may be given once", one such row is enough. Take the rows PU (12 skids), DEL (skipped), "Drop" (5) and DEL (empty cells). It's ready with all 12 at the last stop, and only the usual warning about a skip.

**2. "12 noon" is read as midnight to noon.** In E, write "Ready: 1/12 after 12 noon".

- Right: 12:00–23:59, as "after noon" gives, or else held.
- Seen: ready with no warning, and the driver's sheet says "Tue Jan 12, 00:00–12:00", which is just when the freight isn't ready. "1/12 12 noon", "1/12 12:00 noon" and "1/12 from 12:00 noon" give that window too.

**3. A weight for each pallet passes for the stop's, so an overweight load is ready.** From prairiefeed.example:

    Pick up 24 pallets (2,000 lbs for each pallet) at Mill, 2 Elevator Rd, Salina KS on Jan 13 7-9am.
    Drop 24 pallets (2,000 lbs for each pallet) at Co-op, 710 Rail St, York NE on Jan 14 8-11am.

- Right: held, as "2,000 lbs each" is. That's 48,000 lb, and the van carries 45,000.
- Seen: ready with no warning, at "2,000 lb at its heaviest". So are "2,000 lbs a piece", "2,000 lbs x 24" and "2,000 lbs. per tote", though "2,000 lbs per tote" is held.

**4. An address is cut off at "|", "•" or a tab.** In E, write "Address: Acme DC 2 | 15 Mill Rd | Fresno, CA".

- Right: the whole address, or a hold or a warning, as a part that's left out on the next line gets. A driver can't find the stop.
- Seen: ready with no warning, and the address is "Acme DC 2". "Acme, 15 Mill Rd • Fresno CA" loses its city.

**5. A "pm" that wraps to the next line is lost.** In E, write "Ready: 1/12 7-9", and "pm" on the line under it.

- Right: 19:00–21:00, or a hold or a warning, as README.md gives for other times that a mail program wraps.
- Seen: ready with no warning, at 07:00–09:00. A sentence that wraps there in a format=flowed .eml gets that window too, with only a warning about its address.

**6. One appointment that's given in two zones becomes a long window.** In E, write "Ready: 1/12 2pm ET (1pm CT)".

- Right: at 14:00, or held, as the list "8am, 2pm" is. Nothing there says that the dock is open until the next day.
- Seen: ready with no warning, at "Tue Jan 12, 14:00 – Wed Jan 13, 13:00". Likewise "2027-01-12 14:00 -0800" closes at 08:00 the next day, "1/12 8am (2 hrs)" is 08:00–14:00, and "1/12 8am 2pm" is too.

**7. A second table can be read by the first one's column positions.** From nordlac.example:

    Type | Site | Slot | Skids | Gross (kg)
    PU | Mill, 12 rue du Quai, Windsor, QC | 12/01/2027 07h00-09h00 | 12 | 6 000
    DEL | Maple, 55 Pine St, Burlington, VT | 13/01/2027 08h00-10h00 | 12 | 6 000

    Day 2 | Type | Site | Slot | Skids | Gross (lb)
    PU | Depot, 480 rue King, Sherbrooke, QC | 14/01/2027 10h30-12h00 | 8 | 4 000
    DEL | Cole, 3 Oak St, Troy, NY | 15/01/2027 14h00-17h00 | 8 | 4 000

- Right: held, as it is without "Day 2 |". SPEC.md says that an email with a missing label is held, and not read by position.
- Seen: ready with no warning, and the 4,000 lb is 8,818 lb. It's the same with "Day 2 | Site | Slot | Skids | Gross (lb)" straight under a skipped row.

### For the owner to decide

README.md gives or implies each of these limits. I tried each, and the load was ready with no warning unless the line says otherwise.

- **A skip silences a later "canceled".** Add a last stop to E, and under it a blank line and "Update: the whole load is canceled." The warning about that line goes when the last stop is skipped. So does one for any sentence under a bare "DELIVERY 2 - CANCELED" and a blank line.
- **A stop's own total passes for the load's** ("may be given once"). "Drop 6 pallets, total 12,000 lbs" and a 3,000 lb drop give 12,000 lb at the pickup and 9,000 at that drop, where 15,000 and 12,000 are meant. A 9,000 lb pickup became 7,200 when its total was under a blank line, or after "Totals".
- **A skipped last delivery's own total stays.** With "Total weight: 3,600 lbs" as its last line, it holds a 9,000 lb load, though the ticket says that a skipped stop gives no hold. If no other stop has a weight, the load is ready at 3,600 lb, with the usual warning about a skip.
- **A skipped pickup's freight goes to one that lacks a figure.** With a total of 12 pallets, skipping a pickup of 2 raises the other from 10 to 12. There's the usual warning, but README.md says that such a skip holds the load.
- **Stops can be missed with no skip at all.** After a blank line, "Then pick up 3 skids (2,000 kg) at … on …" and its "Then drop …" are left off a Prairie Feed load. So is a second leg under "our buyer writes:", which is taken for an older message.
- **Stops can be added.** "PICKUP 2 - VOID" and "DELIVERY 3 - CANCEL" stay on the load. So do the stops of an older message that's copied from Gmail's page, if no pickup or delivery is repeated.
- **Weights and counts can be too low.** "8 pallets of feed in 50 lb bags" is 50 lb, and "8 pallets of feed + 2 skids" is 8.
- **An address can be wrong or short.** A delivery with no address takes the one in a signature straight under it. "Building C, Suite 200" under a line with a ZIP code is left out, and so is an untaught "City: Fresno, CA".
- **A window can be past or too early.** E with a Date line of 8 Jan 2026 is ready, and its cards show no year. "1/12 by 12am" is "at 00:00" at the start of Jan 12, though the end of that day is likelier meant.

## 2027-01-08, a second review, of 98359d3

The code is the same as above, so those bugs stand, and aren't repeated. I looked mainly at teaching, at rival layouts, at hours that are written outside the window, and at files. These worked in Chromium: teaching addresses and windows that span several columns or lines; .eml files in Windows-1252, UTF-16 and GB2312; printing 18 stops on three pages, from dark mode; the trailer form; and 1,000 saved emails, half of them released (1.3 s for the slowest step). About 1,400 damaged emails, with random highlights, skips and releases, logged no error and never stopped the page.

Inputs are pasted as above. "Email S" is this, from prairiefeed.example:

    Pick up 8 pallets (16,000 lbs) at Mill, 2 Elevator Rd, Salina KS on Jan 13 7-9am.
    Drop 8 pallets (16,000 lbs) at Co-op, 710 Rail St, York NE on Jan 14 8-11am.

### Bugs, worst first

**8. Hours that come before the date go into the address, and the stop is open all day.** In S, end the first line with "Salina KS by 9am on Jan 13."

- Right: 00:00–09:00, as "on Jan 13 by 9am" gives, or else held. README.md says that a stop with a date and no hours is held if it has a time somewhere else.
- Seen: ready with no warning. The driver's sheet says "Wed Jan 13, any time", at "Mill, 2 Elevator Rd, Salina KS by 9am", and the row closes at 23:59.
- "7-9am", "between 7 and 9am", "after 2pm" and "before noon" do the same there. So does E with "Ready: 1/12", and "(dock open 6-9am)" after the address.

**9. Untaught hours such as "0600" are missed, and the stop is open all day.** In E, write "Ready: 1/12", with the lines "Open: 0600" and "Close: 0900" under it.

- Right: held by the same rule, as it is with "06:00" and "09:00".
- Seen: ready with no warning, at "Tue Jan 12, any time". So it is with "Appt time: 0730", "Appt: 1400 hrs", "Appt: 730am", "Hours: 0600 thru 0900" or "Hours: 7a until 3p" there. So is "Ready: 1/12 appt" with "1430" wrapped to the next line, though that's 14:30 on one line.
- A nordlac.example table does the same, if "Slot" has just the date, and new columns "Open" and "Close" have 0700 and 0900. A lesson on such a table says "Every stop is read" once the date is clicked.

**10. A second weight is dropped, so an overweight load is ready.** In E, write "Weight: 30,000 lbs" at both stops, each with the line "+ 18,000 lbs" under it.

- Right: held, as "30,000 + 18,000 lbs" is in S. That's 48,000 lb, and the van carries 45,000.
- Seen: ready with no warning, at "30,000 lb at its heaviest". So is S with "(30,000 lbs + 8,000 kg)" at both stops, which is 47,637 lb.

**11. Opening and saving a lesson can break a layout for good.** In E, put "Shipper: Acme" straight under "DELIVERY 1". It's ready, with two stops. Choose "Adjust this layout", highlight nothing, and save.

- Right: the layout and the load stay as they were, since nothing was taught.
- Seen: "Shipper" is now a pickup's heading, so Bolt is a pickup under an empty delivery. The load is held, and so is another such email that was ready. The lesson's cards show this, but its list of what was learned is empty. Neither it nor Layouts can remove a heading, short of deleting the layout.
- "Teach a new layout" on that email fails alike, even with "PICKUP" and "DELIVERY" highlighted as the headings. So do lessons with "Loading: live" there, or "Consignee: Bolt" under "PICKUP 1".

**12. A weight in thousands passes for pounds.** From a new sender, teach stops like E's that have "Weight (lbs): 9,000". Then paste one with "Weight (1,000 lbs): 48" at both stops.

- Right: held, since the label isn't the one that was taught. That's 48,000 lb.
- Seen: ready with no warning, at "48 lb at its heaviest".

**13. "24/7" is read as 24 July.** From nordlac.example, dated 1 Mar 2027, give a delivery the slot "03/03/2027 (24/7)".

- Right: any time on March 3, or held, as "1/12 24/7" is where the month comes first.
- Seen: ready with no warning, at "Wed Mar 3 – Sat Jul 24".

### For the owner to decide

Each of these follows from README.md, or may be deliberate. The load was ready with no warning unless the line says otherwise.

- **A stop's second order passes for the load's total** ("may be given once"). Give each of E's stops "PO: 4471", "Pallets: 14" and "Weight: 24,000 lbs", then a blank line, and the same again for PO 4472. It's ready at 14 pallets and 24,000 lb, where 28 and 48,000 are meant. With "at every stop", a second order is left off too, but with a warning.
- **Any remark can be the total** ("may be given once"). Take the weights out of S, and end it with a blank line and "Our forklift only lifts 3,000 lbs." The load weighs 3,000 lb. With no counts, "Last week's 4 pallets arrived fine" above the stops makes it 4 pallets.
- **An older layout takes over when the newer one would hold.** Teach a sender's "Net weight", and then a new layout with "Gross weight". An email with "Net weight: 44,000 lbs" and "Gross wt: 46,000 lbs" is ready at 44,000. Both layouts have the sender's name unless it's changed.
- **The order of day and month is guessed once, even with nothing to go by.** A lesson on "12 Jan" leaves the month first, so that sender's later "03/02/2027" is March 2. A lesson on an American "3/2" and "3/3" puts the day first, so a later "2/4" is April 2. Only the lesson and Layouts show the choice.
- **A "by" or "after" in a label is lost.** Once taught, "Deliver by: 1/14 3pm" is "at 15:00" and "Ready after: 1/12 2pm" is "at 14:00", so the driver is given appointments that weren't asked for.
- **Any correction undoes the dispatcher's moves.** Swap two deliveries, and then correct the subject. They're back in the email's order. README.md says this only of skips.
- **A revised tender can go out twice.** After "Tender 5" is released, "RE: Tender 5" gets a warning. "RE: [EXTERNAL] Tender 5" and "REVISED: Tender 5" get none, though every stop is the same.
- **Stops can be lost from a .eml, or under a quotation.** A multipart/mixed file's stops are left out if they're in a text attachment or in an HTML part after the plain one, and nothing says that there was more. Stops that are typed under "On … wrote:" and its ">" lines are left out too, and shown as quoted.
- **Separate loads are joined.** Two routes under "TRUCK 1" and "TRUCK 2", or under "Either this:" and "Or else this:", make one load of four stops, if their windows don't clash.
