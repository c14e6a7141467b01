# Load Emails to Stops

This page is for dispatchers who retype freight orders from shippers' emails. You paste an email, and the page turns it into pickups and deliveries, checks what's on the truck after every stop, and writes the driver's sheet. It learns each sender's layout from a few highlights. It has no server, and keeps everything in your browser.

## Start it

The page is written in Stet, whose pages are experimental. With Stet and Node 22.15 or later installed, run this in the project's folder, and then open http://127.0.0.1:8080.

    stet run --watch

The first visit has seven made-up emails, and already knows the layouts of three senders.

## From an email to a driver's sheet

Copy this email, and paste it anywhere on the page.

```
From: Ann <ann@valleycrest.example>
Date: Fri, 8 Jan 2027 07:00:00 -0800
Subject: Tender 5

PICKUP 1
Address: Acme, 15 Mill Rd, Fresno, CA 93706
Ready: 1/12 6-9am
Pallets: 10
Weight: 9,000 lbs

DELIVERY 1
Address: Bolt, 20 Bay St, Reno, NV 89502
Due: 1/14 6-9am
Pallets: 10
Weight: 9,000 lbs
```

The page knows this sender, so it shows two stops under "Ready to release". Press **Release**, and then **Copy as text**. At a first visit, you get this sheet:

```
Load L-1008, 53′ van

1. Pickup: Tue Jan 12, 06:00–09:00
Acme, 15 Mill Rd, Fresno, CA 93706
Load 10 pallets, 9,000 lb. Leave with 10 pallets, 9,000 lb.

2. Delivery: Thu Jan 14, 06:00–09:00
Bolt, 20 Bay St, Reno, NV 89502
Unload 10 pallets, 9,000 lb. Leave empty.
```

Your own emails go through four steps.

1. **Paste** the email, or open a .eml file.
2. **Teach** a new sender by clicking or dragging over one stop's address, time window, pallets and weight. The page learns the labels near them, and finds the other stops. It reads labelled lines, tables and one-line sentences. The sample L-1006 is a good one to try.
3. **Check** the stops. Point at a value to see the text that it came from. A load that's *held* can't be released, and says why. You can then teach a label, pick another trailer, reorder the stops, skip one that's been called off, or correct the text. A *warning* doesn't hold a load.
4. **Release** the load to print or copy its driver's sheet. Its stops join **Dispatch rows**, which you can copy or download as CSV.

## What's proved, and what's only tested

These things are proved of every load that the page offers to release:

- It delivers as many pallets as it picks up, and the count aboard is never negative.
- It's within its trailer's pallets and payload after each stop.
- It has one stop for each heading that was found and isn't skipped, and no other.
- Each value comes from text that was found with its layout's labels inside its own stop, unless it's a count or a weight that the layout lets the page work out.
- Nothing in it comes from a line that was recognized as part of an older message.

**The proofs start from what the page found in an email, and don't show that it understood the email.** Recognizing headings, labels, totals, the end of a stop and the start of an older message is only tested. So is turning text into an address, a date, a time, a count or a weight. Learning a layout, saving, all that the page draws, and that nothing panics or hangs are only tested too. [What's proved in full](#whats-proved-in-full) has the details.

A ready load can therefore lack a stop, or have a value that's misread or cut short. Two [known bugs](#pallets-and-weight) can even pass an overweight load. **Read an email before you release its load.**

## The rules

Each subject has its rules, and then its known bugs and its limits. **A bug or a limit can give a ready load with no warning,** unless it says otherwise.

To try one, edit one of three emails and paste it at a first visit. **Email E** is the one above. **Email S** has E's header with prairiefeed.example as its domain, and these sentences:

```
Pick up 8 pallets (16,000 lbs) at Mill, 2 Elevator Rd, Salina KS on Jan 13 7-9am.
Drop 8 pallets (16,000 lbs) at Co-op, 710 Rail St, York NE on Jan 14 8-11am.
```

**Email T** is from nordlac.example, which puts the day first, and has this table:

```
Type | Site | Slot | Skids | Gross (kg)
PU | Mill, 12 rue du Quai, Windsor, QC | 12/01/2027 07h00-09h00 | 12 | 6 000
DEL | Maple, 55 Pine St, Burlington, VT | 13/01/2027 08h00-10h00 | 12 | 6 000
```

### Layouts and lessons

- Only labelled values are read, so a remark such as "skip stop 2" does nothing. A missing value's hold names every label that the layout has for it, apart from any that the stop has.
- Colleagues share a layout by their domain, except at the common mail hosts and phone companies, which emails.stet lists. An email with no From line is matched by its labels.
- Of two layouts that give as many of an email's values, the one that works fewer out is matched.
- A lesson guesses only the likeliest headings: 30 or more in a usual email, and 6 in one of 100 KB. Any other can be highlighted.
- A reload loses a lesson that isn't saved, and Escape drops a correction that isn't saved.

**Bug**

- Saving a lesson can add a wrong heading, and only deleting the layout removes it. In E, put "Shipper: Acme" straight under "DELIVERY 1", choose **Adjust this layout**, and save with no highlights. "Shipper" is now a pickup's heading, so that load and others like it are held. **Teach a new layout** does the same, and so does "Loading: live" there, or "Consignee: Bolt" under "PICKUP 1".

**Limits**

- Strangers at a mail host that isn't listed would share a layout.
- A sender's older layout takes over when the newer one would hold. Teach "Net weight", and then a new layout with "Gross weight". An email with "Net weight: 44,000 lbs" and "Gross wt: 46,000 lbs" is ready at 44,000. Both layouts have the sender's name unless it's changed.

### Older messages

**An older message is never read.** A forwarded email is one, so to read it, paste it by itself. A line that starts with ">" is passed over, and an answer between such lines is read. Nothing is read from any of these openings on, unless the opening is itself behind a ">":

- "Original Message", "Forwarded message", "Begin forwarded message", "Previous message", "Reply message", "Message d'origine", "Message transféré", "Mensaje original", "Mensaje reenviado" or "Ursprüngliche Nachricht", alone on its line or after dashes
- A line that ends in "wrote:", "writes:", "a écrit :" or "escribió:", or that reads "On … wrote" or "Am … schrieb …"
- "Ann wrote on 1/7/2027 3:20 PM:", with only a date and perhaps a time before the colon
- `Quoting Ann <ann@acme.example>:`, which needs the email address
- `>>> Ann <ann@acme.example> 1/7/2027 3:20 PM >>>`, which needs the address, or the date and time
- `7 gen 2027, 15:20, Ann <ann@acme.example> ha scritto:`, in any language, with the date and time first and at most two words after the address. "… wrote:" may have more text after it, and `Ann <ann@acme.example> schrieb am …:` counts too
- "Message from …" or "Forwarded by …" after dashes, with a date and a time
- A second header: a "From:", "De:", "Von:" or "Da:" line that has an email address, or one of those or "Van:" with a "Sent:" or a subject in the next five lines that aren't blank

A sentence such as "As I wrote on 1/7:" or "Quoting you the usual rate:" isn't an opening.

**Limits**

- The page knows no other openings or quote marks, so a thread that's copied from Gmail's own page is read as new. The only sign is a warning for two pickups or two deliveries at one address, which doesn't hold the load, since a shuttle has such stops. If no stop is repeated, there's no warning.
- New stops are taken for an older message if they're under a line such as "our buyer writes:", or are typed under "On … wrote:" and its ">" lines.

### Stops

**A stop ends at a blank line,** or at a ruled one such as "--", unless the next line begins with a label. If the layout doesn't know that label, as with "PO: 4471", the line needs a colon, a value and another blank line under it. A blank line straight under a heading such as "PICKUP 1" doesn't count. A stop also ends at a sign-off such as "Thanks," or "Best regards", and at "Totals", "Load total" or "Grand total".

- A label beyond the end isn't used, so a stop that needed it is held.
- A value under a blank line gets a warning, but only if another stop has no such line.
- Labels outside every stop that look like a stop with no heading, such as an address and a count, hold the load.

**Limits**

- A signature or a total that begins in another way is taken for part of the stop, if there's no blank line above it, or if it begins with a label, as a bare "Address: …" does. A stop that lacks that label then uses it, with no warning if it's under a bare name. In E, delete Bolt's address and put "Ann" and "Address: 1 Office Park" on the lines straight under that stop, and the delivery goes to the office.
- The other way round, a stop is held if a paragraph in its middle doesn't begin with a label, until the blank line is removed.
- A stop whose heading isn't known is missed if too few of its labels are found. End S with a blank line and "Then pick up 3 skids (2,000 kg) at Shed, 6 Ash Rd on Jan 15 8-11am", and that stop is left off, since this sender writes "pallets" and "lbs".
- Two routes under "TRUCK 1" and "TRUCK 2", or under "Either this:" and "Or else this:", make one load.

### Tables

**A row that can't be read holds the email,** if one of its cells begins with a heading such as "PU". That goes for a row with too many or too few cells, or with no figures. A line of three or more cells with no figures is only taken for the names of columns if there's a row under it, so a signature such as "Pickup | Delivery | Storage" holds the email too.

**A line that names the columns again ends the table above it.** If it has a figure or a colon, as in "Day 2 | Type | Site", its own names aren't read either. A row under such a *second line of names* holds the load until the line is corrected or the row is skipped. The line is known by two of the earlier names. If it has no heading and doesn't line up as a row with figures, three cells of words will do, so long as one is an earlier name or it's at most one cell shorter than the table.

**Limits**

- A remark of that shape between rows holds the load needlessly. Names that aren't divided into cells are missed, and so is a remark such as "Day 2, in pounds".
- A row whose heading isn't known is missed if it doesn't line up, or if its columns' names weren't read. Under T and a blank line, that goes for "P/U | Depot, 480 rue King | 14/01/2027 | 8".

### Addresses

**An address ends at its postal code,** which is a ZIP code or a Canadian one. A ZIP code is five or nine digits after a state's name or abbreviation, since "Fresno 93706" can't be told from "Tender 88300". So a PO box or an order number isn't one.

- Outside a table, it first takes the unlabelled parts after "|", "•", "·" or a tab, as far as its code, and joins them with commas. They end at a label or a sign-off.
- It then takes the unlabelled lines straight under it, down to the line that has its code. Each is taken whole, with its bars. An address in a table's cell or in the middle of a sentence never runs on.
- An address with no code takes no parts. It runs on only after a comma, over indented lines, or if its layout was taught that addresses wrap.
- A warning names the line if parts that lead to no code are left out, or if an unlabelled line straight under the address is. A postal code anywhere else in the stop gets a warning too, and that's the only one for a part beyond a label.
- A stand-in such as "TBD" or "Same as stop 2" holds the email.
- An "ON" in capitals is Ontario, and not the label "on", if it's straight before a Canadian postal code or another "on". With a comma or a line's end between them, it's still the label.

**Limits**

- "Building C, Suite 200" on the line under a ZIP code is left out, and so is an untaught "City: Fresno, CA".
- A signature with no sign-off, straight under an address with no code, is taken into it if the signature has one.

### Time windows

Times are the stop's own, and zones aren't converted. A date with no year is the nearest to the email's.

**A window that opens at 0 or at 13 to 23 is on the 24-hour clock,** and so is its closing time, unless that has am or pm. A closing that's earlier than the opening is on the next day, so "22:00-10:00" is twelve hours. In other windows with no am or pm, 6 to 12 are daytime hours, and "08:00-5:00" closes at 17:00. One of those that would close at 01:00 or later the next day is held, such as "08:00-05:00", unless it has a second date.

- A closing of "24:00" or "2400" is 00:00 the next day, and no window opens at that.
- "18-18" is a whole day, and "18:00-18:00" is an appointment.
- "12 noon" and "12:00 noon" mean "noon". "12-noon" is a range, from midnight.
- Two labelled times are taken in the order written, so "Close: 15:00" above "Open: 09:00" runs overnight.

**A window that's open to doubt holds the email.** That goes for "01:00-03:00 PM", "12:30 noon", "Mar 12 - 13 by 2pm" and a weekday that disagrees with its date. It also goes for "14.15" and "08.00-12.00", since "8.10" may be a date.

- Of a window's two ends, "from" or "after" may only come before the first, and "by", "before" or "until" only between them. So "before 10am and after 2pm", "by 14:00, from 08:00" and "by 3/4 8-12" are held.
- So are lists, such as "3/4 and 3/8" or "8am, 2pm", unless they have "between" or one of those closing words.
- "By appt" and "by appointment" mark no end, and mean what "appt" does, unless the layout has "by" as a label.

**A stop with a date and no hours is held if it has a time somewhere else,** as when a mail program wraps the line, or "Hours:" hasn't been taught. A remark such as "call by 3pm" or "doors 4-12" counts too. So does a time that was taken into the address, as in "at Mill by 9am on Jan 13". If the window has hours, such a time only gets a warning.

- "14:00", "7am", "730am" and "noon" always count. "0600" and "7a" count where the line or the column's name has "open", "close", "appt", "appointment", "time", "hours" or "hrs", or a form such as "opens" or "closing". They also count at the start of a line if the one above ends with such a word. The end of a phone number or a date doesn't.
- An address has numbers of its own. So "4-6", "0600" and "7a" don't count there before a comma or a street's name, or after a word such as "suite" or "dock", unless a word for hours is straight before them.

**A window that closed more than 30 days before the email's date holds the load,** and from 1 to 30 days it gets a warning. If there's no Date line, or it's like "1/8/2027", whose order isn't known, it goes by the day that the email was pasted.

**Bugs**

- A "pm" that wraps to the next line is lost. In E, "Ready: 1/12 7-9" with "pm" on the line under it is 07:00–09:00. A sentence that wraps there gets that window too, with only a warning about its address.
- Any two times make a range. In E, "Ready: 1/12 2pm ET (1pm CT)" runs to 13:00 the next day. "1/12 14:00 -0800", "1/12 8am (2 hrs)" and "1/12 8am 2pm" are ranges too.
- "24/7" is 24 July for a sender who puts the day first. Date T 1 Mar 2027 and give its stops the slots "02/03/2027" and "03/03/2027 (24/7)", and the delivery is open until July 24.

**Limits**

- The search for a time somewhere else misses "Window: 0600", "Open: 6", "Open: 600", "7h", "midnight" and "mornings only". Any figure of the right shape counts, so "Appt: PO 1430", "Appt: Jan 12, 2027" and "Hours: dock 4A" hold a stop needlessly.
- Last year's email is judged by its own date, so E is ready if it's dated 8 Jan 2026, and its cards show no year.
- "1/12 by 12am" is the start of that day.
- A "by" or "after" in a label is lost. Once they're taught, "Deliver by: 1/14 3pm" and "Ready after: 1/12 2pm" are appointments at 15:00 and 14:00.
- The order of day and month is guessed once, even with nothing to go by, and only the lesson and **Layouts** show the choice. A lesson on "12 Jan" leaves the month first, so that sender's later "03/02/2027" is March 2. A lesson on an American "3/2" and "3/3" can put the day first, and a later "2/4" is then April 2.

### Pallets and weight

Every stop needs at least one pallet and a weight, whether they're read or worked out. A value that's open to doubt holds the email: "10-12 pallets", "500 lbs each", "16'500 lbs", "3 tons", or a weight whose unit isn't in the text, the label or the layout.

**The words beside a count or a weight can hold it,** even across the end of a line. These four rules are simple, so each ends with its own limits.

- **"8 pallets @ 2,000 lbs" or "8 pallets of 2,000 lbs"** may be each pallet's weight, if the count is two or more and the weight is 5,000 lb or less. It's the stop's if "total" or "in total" follows on its line, unless that has a figure of its own, as in "total 16,000". Punctuation doesn't matter, but any other word does, so the weights in "8 pallets of feed, 2,000 lbs", "8 pallets of about 2,000 lbs" and "8 pallets of feed in 50 lb bags" are read as the stop's.
- **"2,000 lbs for each pallet"** has "each", "ea", "apiece", "per", "piece" or "x" as one of its next two words. Punctuation and figures don't count as words. It's let off if that word is in another value or a label, as in "at X Ranch" or "Dims: 48 x 40", and every other cell of a table is another value. So is a line under the weight that begins with a capital and three plain words, such as "Each pallet is wrapped". "2,000 lbs of feed per pallet", "2,000 lbs for every pallet" and "Note: per pallet" are missed, and "16,000 lbs per Dale" is held needlessly.
- **"16, 500 lbs", "6 / 8 pallets" and "16,000 / 18,000 lbs"** have a number of up to three digits before the comma or the slash. That's let off if it ends another value, as in "on Jan 13, 500 lbs", or is straight after "#", "PO", "order", "ref", "dock" or "door". So "Pickup 2 / 8 pallets" and "gate 4, 500 lbs" are held needlessly, and "9000 / 9500 lbs" is read as 9,500.
- **"8 pallets + 2 skids"** has a second count, on either side. It's found if the two are joined by "+", "&", "/", a comma, "and", "plus" or "or", with nothing else between them but the weight. "8 pallets of feed + 2 skids", "8 pallets + two skids" and "8 pallets + 2 crates" are read as 8.

**Bugs, both of which can pass an overweight load**

- A second weight is dropped. In E, write "Weight: 30,000 lbs" at both stops, each with the line "+ 18,000 lbs" under it, and the load is ready at 30,000 lb. So is S with "(30,000 lbs + 8,000 kg)" at both stops.
- A weight in thousands passes for pounds. Teach a new sender's "Weight (lbs): 9,000", and a later "Weight (1,000 lbs): 48" is 48 lb.

**Limit**

- A stop's second order is left off. Give each of E's stops a blank line and then "PO: 4472", "Pallets: 10" and "Weight: 9,000 lbs", and the load is ready with 10 pallets and a warning. If pallets and weight may be given once, that order passes for the load's total, and there's no warning.

### Pallets and weight that are given once

In a lesson, or under **Adjust this layout**, a layout's pallets and weight are "at every stop" or "may be given once". Every layout starts at the first. This section is about the second, where a sentence's heading may also stand straight before its address's label, as in "Drop at".

**A total** is a pallet or weight label that's outside every stop, or anywhere after the word "Total" or "Totals" on its line. Highlighting one teaches its label. The load is held if a total is unclear, if two differ to the nearest pound, or if the pickups don't come to it, exactly for pallets and within 50 lb for weight.

- A total is unclear wherever a stop's value would be, as in "8 pallets @ 2,000 lbs", or if its label comes twice on one line. A blank one is no total, and nor is a label among those that look like a stop with no heading.
- "Total" makes a figure the whole load's even inside a stop, unless the word is part of an address.
- A load with several pickups is held if a total is inside one that lacks that value, with no blank line between its heading and the total, as in "Pick up 8 pallets, total 16,000 lbs". Nothing can tell whose figure that is. Skipped pickups don't count, and a ruled or quoted line isn't blank.
- A table's row is a total if it has that word, no heading and no date, and lines up with its columns. After "Total", any pallet or weight label may have a colon, so "Total skids: 12" under a table counts too.
- Stops end as they always do. A bare "Weight: …" under the last stop and a blank line is that stop's, unless it has a weight already or a total comes first.

**A stop lacks a count or a weight** if it has no label for it, or nothing is written there. The two are worked out separately. The load's figure is the pickups' sum if each has one, or else the total, or else the deliveries' sum if each has one. A pickup that lacks it gets that figure less the other pickups, and likewise a delivery. The load is held if there's no figure, if several of one kind lack it, or if a result is under one pallet or one pound. Addresses and windows are never worked out, and nor is an unclear value such as "TBD".

**Several deliveries that lack a weight get estimates.** They share what's left, to the nearest pound, in proportion to their pallets. Each share is rounded down, and the last of them in the email gets the rest, so moving stops never changes a value. The load is held while any pickup comes after an estimated delivery.

**A worked-out value is outlined, with a calculator,** and pointing at it highlights every value that it came from. An estimate reads "about 18,863 lb" on the page and the driver's sheet. So does the weight aboard from the first estimated delivery until the last, after which it's exact again. The rows have plain numbers, and their source says "Worked out from" or "Estimated from".

**A renamed label doesn't pass for a missing one.** A stop that lacks a count is held if its unread text has, on one line, a figure and "pallet", "skid" or "plt", singular or plural. The same goes for a weight, with "weight", "wt", "lb" or "kg". So is one with "TBD", "TBA" or "TBC" straight beside such a word, or with a figure under an unknown column whose name has one.

**A missed stop's freight doesn't go to the others.** If any stop lacks a value, a sentence with no known heading holds the load if its labels lead to a clear address and window, as in "Then on to Bolt at 20 Bay St on Jan 15". A table's row needs all its cells, even the empty ones, so a row that's divided by spaces is held if it has a gap, and so is one that ends the email with a tab.

**Limits**

- A delivery's own total passes for the load's. Take the weight out of S's pickup, begin its drop "Drop 6 pallets, total 12,000 lbs", and add a drop of "2 pallets (3,000 lbs)". The pickup is then 12,000 lb and the first drop 9,000, where 15,000 and 12,000 are meant.
- So does a pickup's, if there's a blank line between it and the heading, or if it begins with words that end a stop, such as "Totals". The other way round, the whole load's total is held needlessly if it's straight under one of several pickups that lacks that value, even as a table's row, until a blank line is put above it.
- Any remark can be the total. Take the weights out of S, and end it with a blank line and "Our forklift only lifts 3,000 lbs", and the load weighs 3,000 lb. With no counts, "Last week's 4 pallets arrived fine" above the stops makes it 4 pallets.
- The search for a renamed label knows no other words, so a stop with "Units: 11", "Load 11 palettes", "Gross: 20,000", "9 tonnes" or "Drop 5 at" has its value worked out. It misses a number in words, a figure on the line under its word, "Skid count: TBD", and anything that was taken into an address or is beyond the stop's end. Any figure counts, so "Pallet jack at dock 4" and "DELIVERY 2 - no pallet exchange" hold a stop that lacks a count needlessly.
- A sentence with no known heading is still missed if it has no clear window.

### Canceled and skipped stops

**"Canceled" or "cancelled" on any line of a stop holds the email** until that stop is skipped. A stop's lines run from its heading to its end, so the word isn't a stop's if it's above that heading. In the subject or the rest of the email's own text it gets a warning, and in an older message it does nothing.

**Each stop of an unreleased load has a Skip button,** which becomes **Put back**. Nothing else skips a stop. A skipped one keeps its place, struck through, with no number or truck, and shows just the values that were read for it. The others are numbered from 1, and only they are in the summary, what's aboard, the driver's sheet and the rows.

- A skipped stop's values give no hold or warning. Text beyond its end still does, and "canceled" gets a warning if there's a blank line between it and the skipped heading. The load is held if every stop is skipped.
- Pallets and weight are worked out from the other stops alone. A load with both a skipped stop and a worked-out value gets a warning, since the email's figures may still count that stop.
- The whole load's totals stand, so skipping a pickup that they count holds the load until they're corrected. A total inside a skipped stop goes with it, unless there's a blank line between its heading and the total, or it's on a line under the values of a delivery that's the email's last stop.
- A skip belongs to its heading's line. It lasts through reloads, moves, trailer changes, release and recall, and is ignored while the layout finds no heading there. Correcting the text clears every skip.
- "Put in time order" leaves a skipped stop where it is. A lesson shows skipped stops too, and asks for none of their labels. Skips have no say in which layout is matched.
- A released load says how many stops were skipped, and shows only the others until it's recalled.

**A second address and a second window in a skipped stop's text hold the load,** which names the line, since they may be a stop whose heading isn't known. Each is found by its label, or else as a street such as "6 Ash Rd", a postal code or a date. After a small word such as "at" or "on" it has to look like one, so "call Dale at the office on Monday" holds nothing. If the skipped stop lacks one of the two, the other stop is found by having both on a line of its own, by repeating a label under a line such as "TRANSFER", or by its count or weight.

**Limits**

- No other word counts, such as "cancel" or "void", so "PICKUP 2 - VOID" and "DELIVERY 3 - CANCEL" stay on the load. "Not canceled" holds it needlessly.
- A skipped heading with no values takes the next ones for its own, and its card shows them, unless it's a table's row or they're in a sentence such as "Then drop …".
- A stop is also lost if it's taken into the skipped one's address, or if its address or window isn't found in any of those ways, as in "Then stop at Shed tomorrow". So are labelled lines with no heading at all, if the skipped stop lacks an address or a window and no count or weight comes twice. A remark with both a street and a date holds the load needlessly.
- With "may be given once", a skipped pickup's freight goes to another that lacks that value, with only the warning about a skip. Under a total of 12 pallets, skipping a pickup of 2 raises the other from 10 to 12.
- With that setting, a skipped last delivery's own total stays. Add a last stop to E that ends with "Total weight: 3,600 lbs", and skip it, and the load is held. If no other stop has a weight, it's ready at 3,600 lb, with only that warning.

### The route and its release

- Stops keep the email's order until someone moves them. Windows that can't be met in that order get a warning, but don't hold the load.
- Delivering over 50 lb more than is aboard holds a load. Weight that's left at the end only gets a warning, and the driver's sheet says "Leave empty".
- A released load stays as it is until it's recalled or its email is deleted, whatever happens to its layout or trailer. Deleting a trailer has no Undo.
- An email gets a warning if a released load has the same sender and subject, apart from "RE:", "FW:" and "Fwd:".
- The dispatch rows have a row for each stop, with weights in pounds and a column that quotes each value's source.

**Limits**

- Any correction puts moved stops back in the email's order, even one to the subject.
- A revised tender can go out twice. Once E is released, "REVISED: Tender 5" and "RE: [EXTERNAL] Tender 5" get no warning.
- The CSV is UTF-8 with no byte-order mark, so Excel garbles its accents and quotation marks.

### Files, size and speed

- An email can be up to 100 KB, and the browser keeps about 5 MB in all. A .eml file needs a plain-text part.
- An email with more than 200 stops, skipped or not, or more than 100 of its layout's labels on a line, is held and says which. Its stops aren't shown, but it can be corrected or deleted.
- Of an email with over 1,000 lines, only those near the screen are drawn.

**Limits**

- Stops in a .eml file's attachment or HTML part are left out, and nothing says that there was more.
- An email with no From line is read with every layout. At 100 KB that's up to 0.2 seconds for each, so one that's made to be slow takes 6 seconds with 30 layouts.
- slow/freezes.py allows 4 seconds for each step on the emails in crafted.json, which are made to be slow. Two of them, "lines of 100 labels" and "blank lines", are near that limit. Their times vary from run to run and have reached 5 seconds, so judge a change beside the build before it.

## What's proved in full

"A ready load" is one that the page offers to release. The proofs are about `review`, the function whose verdict the page shows, and its claims are grouped as these tables are. The tables name each part that's only tested, beyond [those above](#whats-proved-and-whats-only-tested).

### What's on the truck

| It's proved that | This part is only tested |
|-|-|
| On a ready or released load, the pallets delivered equal those picked up, and the count aboard is never negative. | Noticing a second count beside the one that was read |
| After each stop, such a load is within its trailer's pallets, and its payload to the nearest pound. It's checked against the trailer that was picked, or the first if that's gone. | Converting a weight's unit, and telling a stop's weight from each pallet's |
| No ready or released load has a pickup after an estimated delivery. | That just the shared weights are marked as estimates |
| Shares of a weight in pounds add up to it, and each but the last is in proportion to its pallets, rounded down. | Which weight is shared among which stops, and keeping the shares in grams |

### What holds a load

| It's proved that | This part is only tested |
|-|-|
| No stop of a ready load has "canceled" or "cancelled" on any line from its heading to its end. | Cutting a line into words, and the warning about the word elsewhere |
| No ready load has a window that closed more than 30 days before the email's date, or the day it was pasted if no date was read. | The warning from 1 to 30 days |
| An email that has a layout is held for its size just when over 200 headings were found, skipped or not, or over 100 labels on a line. | Saying which limit was passed, and that the page stays quick |
| A ready load picks up and delivers just as many pallets as each pallet total that counts. Its pickups are within 50 lb of each weight total, and no two totals differ. | Which totals stop counting when a stop is skipped |
| A load with several pickups isn't ready if one of them lacks a count or a weight, and a total for that value is inside it, with no blank line between its heading and the total. | Which line a total is on, and that no other total is held for this |
| No load is ready with a row that was found under a table's second line of names and wasn't read, unless that row is skipped. | Telling that a line names the columns again |
| A load isn't held without cause. It's ready if it has a stop, each stop and total was read or worked out, nothing else looks like a stop with no heading, no other stop was found inside a skipped one, no row is under names that couldn't be read, it keeps the rules above, and it never delivers over 50 lb more than is aboard. Skipped stops' own values don't count here. | That a well-written email is read, and the sentence that explains a hold |

### Stops and skips

| It's proved that | This part is only tested |
|-|-|
| A ready load has one stop for each heading that was found and isn't skipped, of that heading's kind, and no other. So has a load at the moment that it's released. | Holding a load for a stop with no known heading |
| No load is ready if another stop was found inside a skipped one, and none is held for that without a skip. | Finding that stop |
| The skipped stops are just those whose headings are on lines that were skipped, and a release saves how many there are. A load is held as all skipped just when it has stops and each is skipped. | Numbering the others in messages, and which warnings a skip silences |
| A pasted email has no skips. Picking its trailer, layout or order, releasing it and recalling it keep them, and changing its text clears them. Skipping a stop and putting it back leaves the email just as it was. | That only the two buttons skip a stop or put it back |
| Skipping changes no value that was read from a stop's own lines, nor which layout is matched. | That values are worked out from the other stops alone, and the warning about them |
| The stops that aren't skipped keep the email's order until someone moves them. Moving them never drops or repeats one, or changes a value. | Which order a move gives |

### Where values come from

| It's proved that | This part is only tested |
|-|-|
| Each stop of a ready load has its layout's labels and some text for its address and window, and for its count and weight unless they were worked out. That text is between the stop's heading and its end. | Which column name a table's cell is under, and which lines an address takes |
| Each value that wasn't worked out was read from the text that the stop gives as its source. | That the source is the whole value, the holds and warnings for what it leaves out, and highlighting and quoting it |
| A ready load's count or weight is only worked out if its layout allows that and no text was found for it in the stop. It never comes from a total in the header or on a quoted line. | Noticing a renamed label, and the worked-out figure itself: which values it comes from, and the subtraction |
| A ready load takes no heading, label or value from the header or from a quoted line, and a held one gives no such line as a source. A line is quoted if it starts with ">", or is at or below the start of an older message. | Tidying spaces and line ends |
| The header has only lines such as From, To and Subject, and none twice, so a second From line is never part of it. | Reading a line's name |
| If an email's From line has an email address, another company's layout is only used if it was picked by hand. | Working out the company from that line |

### Time windows

These rules apply once a window's text has been cut into dates, times and words such as "by". That step is only tested, and so is telling whether two times are a range at all. It takes "2pm ET (1pm CT)" for one.

| It's proved that | This part is only tested |
|-|-|
| No window closes before it opens. | Holding a stop that has a date alone and a time somewhere else |
| A window of two times that opens at hour 0 or 13 to 23 on the 24-hour clock has just those times. With one date, it closes the next day if the second time is earlier, and is only refused if a word such as "by" is out of place. "By appt" and "by appointment" aren't such words. | Checking its weekdays |
| A window with one date and no am or pm that opens at hour 1 to 12 never closes at 01:00 or later the next day. | That the other such windows are read, and "24:00" as their closing |
| A time straight after "from" or "after" is the time of day that its window opens, and one after "by", "before" or "until" is when it closes. That's for a time with am or pm, or on the 24-hour clock. | Which day it falls on, and a time such as "8" or "12:00" that could be morning or evening |

### Released loads

| It's proved that | This part is only tested |
|-|-|
| A release succeeds just when the email still gives the load that was on the screen, and it's ready. Releasing or recalling a load changes nothing else. | That the page releases in no other way, and what several tabs do at once |
| Pasting, correcting or restoring an email, picking its trailer, layout or order, skipping a stop or putting it back, and saving a layout never change a released load. | That changing a trailer, forgetting a label, or deleting something else doesn't |
| After Undo, each deleted email's number is in the inbox, unless it wasn't released and the same text is there. | That the page hands Undo the emails that it deleted |
| The dispatch rows and the driver's sheet have each stop of a released load once, in order, with its own kind, address, window, pallets and pounds, and what's then aboard. The sheet says "about" just for an estimate, and for what's aboard between two. No other load has rows. | Writing a date or a time, a row's sender, subject and source, and joining the sheet into a text message |
| An export has whole loads, with each value under its own column's name. | The search, and writing the CSV or the clipboard's text |

A saved load's pallets and weights are checked again each time that it's read from the browser's storage. It isn't compared with its email again, so the rules on reading are those that held when it was released.

The page tests read back its figures and the truck's picture. dispatch_rows.tests generates loads, writes each as labelled lines, a table and sentences, and compares its rows and sheet with what was planned. given_once.tests does the same with figures left out and stops skipped, and compares its stops with a plain model.

## The code

    stet test           # runs the tests, some of which need Chromium
    stet prove          # proves the claims
    slow/freezes.py     # after `stet build`, times the page on emails that are made to be slow
    stet release        # writes the site to site/dist

site/src/rules has the rules, with no vars or views, and none of its modules import each other in a circle. site/src/state.stet saves the desk, and site/src/views draws it. Start with `drafts`, which has what reading an email gives, and then `read_email` in `reading`. An email goes through these steps:

| Step | Module | With the help of |
|-|-|-|
| Set the header and older messages aside | `emails` | `quoting` |
| Choose a layout | `matching` | |
| Find each line's heading and labels | `scanning` | `headings`, `labels`, `columns`, and `extents` for where an address ends. `findings` has the result |
| Group them into stops, and set the skipped ones aside | `blocks` | |
| Look for doubts in each stop's other text | `leftovers` | `hours`, `rates`, `neighbors` |
| Read each stop's values | `drafting` | `values`, `addresses`, `windows`, `amounts` |
| Check that the email could be read in full | `flaws` | `skipping`, `signs` |
| Work out what may be given once | `given_once` | `slips`, `totals`, `sentences`, `working_out` |
| Give a verdict | `reviews` | `vetoes`, `loads`, and `explaining` for its words |

Learning starts in `teaching`. `fidelity` defines what the claims mean by a stop that's true to its email, and is kept apart from the code that it checks. Tests are beside the module that they're about, and share the emails and helpers in tenders.tests and forms.tests.

It uses Stet's look, data_table, sortable, panes, diff_view, uploads, icons, dialog, toasts, tabs, menus and tooltips. These might have fitted, but were left:

- **code_view** marks whole lines, and an email needs words that take colors and hear the pointer.
- **combobox** is for finding by typing, and the lists of layouts and trailers are short enough for a select.
- **shortcuts** is for page-wide commands, and the highlighter's keys apply only while it has the focus.
