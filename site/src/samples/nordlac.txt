From: Luc Tremblay <luc@nordlac.example>
Date: Thu, 7 Jan 2027 14:30:00 -0500
Subject: Order NL-4471, paper rolls

Bonjour, here is next week's run.

Type | Site | Slot | Skids | Gross (kg)
PU | Nordlac Mill, 12 rue du Quai, Windsor, QC | 12/01/2027 07h00-09h00 | 12 | 12 600
PU | Nordlac Depot, 480 rue King, Sherbrooke, QC | 12/01/2027 10h30-12h00 | 8 | 8 400
DEL | Maple Press, 55 Pine St, Burlington, VT | 13/01/2027 08h00-10h00 | 5 | 5 250
DEL | Hudson Carton, 9 Erie Blvd, Albany, NY | 13/01/2027 14h00-17h00 | 15 | 15 750

Merci,
Luc
