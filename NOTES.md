# Notes

## Rules that always hold
Who may see and do what:
- A visitor can only sign in or join. Anyone who joins is a fan.
- A fan sees the shop and their own orders, and places and cancels only their own. Nobody else ever sees their pickup code.
- A worker is someone whom a manager has posted to one stand, and sees only that stand's pickups and sales. Only a stand's own workers set its pickups aside, hand them over, put their bags back and sell there.
- Only a manager changes the sections, the stands, the products and who works where, or recounts or moves stock. A manager may see and cancel any pickup, and may see any sale.
- A stand's workers can void its sales that are less than 15 minutes old. A manager can void any sale, at any time.

Finding a stand:
- A fan is sent to the nearest open stand that has their whole order, counting sections the shorter way around the ring.
- An order is split only when no single open stand can fill it, and then between the pair with the shortest walk from the seat to one, on to the other, and back.

Orders and sales:
- An order or a sale goes through whole, at the stands and prices that were shown, or not at all. It's at open stands, of goods that are on sale and not waiting for a recount, at today's prices.
- Pickups and sales are kept for good, and their goods, prices and stand never change. Nor does a pickup's fan, or a sale's payment, worker or time.
- Goods are handed over only after they've been set aside, and only with the fan's code and a payment.
- Nobody is charged twice: a pickup that's been collected or canceled never changes again, except that its bag is marked put back.
- A pickup that's canceled after it was set aside stays on its own stand's "To put back" list until it's marked put back. That changes no count, hold or takings, and nothing that the fan sees.
- A new pickup's tag, which is written on its bag, differs from those of its stand's other open pickups and bags to put back.
- A fan is never newly told that nobody came for goods that weren't set aside.
- A sale's payment is one that was chosen for that sale.

Stock:
- Goods that are held for a fan, set aside or not, stay held until that pickup is collected or canceled. They're never promised to another, sold or moved, and no count is set below them.
- A count changes only by just what's handed over, sold, given back by a void or moved, or by a manager's recount of that item at that stand.
- An item that's reported missing isn't offered at that stand again until a manager recounts or confirms that very size. Neither a void nor a move is a recount.
- Loading the sample, removing an unused stand and dropping a size are the only exceptions to those last two rules.
- A void is of the whole sale, and happens once. Its goods go back to the stand that sold them, except an item that a manager has recounted or confirmed there since, or a size that the product no longer has.
- A move lowers one stand's count of an item and raises another's by the same number, together or not at all. It moves no pickup.
- No count passes 99,999. So a move leaves room for all that voids could still give back, and a void is never refused for lack of room.

Lost replies and late counts:
- Each sale, move, count or order that someone is told was saved is saved exactly once, whatever replies were lost.
- A press repeats an earlier try only while what was sent is still entered. Once the picks are emptied, the form is canceled, or the person has been told what became of that try, the next one is new. It may be stopped once, to say that the earlier try was saved.
- A fan whose order was saved with no reply is told of it, and led to it, before they can make a second on that device.
- A count or confirmation that was entered before a handover, sale, void, move, recount or report of that product at that stand is never saved at the first press. That includes a second report, and a void that gives nothing back.

## Other rules
The stadium and its people:
- Sections are numbered clockwise, and the last is next to the first. A ring has 2 to 120 of them, and starts as 101 to 132. Loading the sample sets it back to that.
- The sections can't be renumbered while any stand has open pickups.
- A closed stand still hands over its orders, and its sales can still be voided. The same goes for a product that's off sale.
- Removing an unused stand removes all its stock, including any that was moved there. A size can't be dropped from a product while a stand has some.
- An open stand gets orders even if nobody who can sign in works there. The manager is warned.
- Disabling an account takes its owner off their stand, and they can't be posted while it's disabled. Inviting someone again replaces their role and stand.
- From one internet address, 5,000 people an hour can join, and 500 can ask for a new password.
- Prices are in US dollars, and the app only records whether they were paid by cash or card. The takings cover the last 24 hours, and "Walk-up" is the part from sales that aren't voided. "Collected" counts only pickups.

Ordering:
- A bag stays on the fan's device until they sign out, and holds nothing until they reserve it. On a phone, its stand, total and "Reserve it" come into view once it has a section.
- Pairs of stands with the same walk are compared by their lower section, and then by their higher one. An order that would take three stands is refused.
- If a split order's stands are as near, the one with the lower section comes first. The first supplies all that it can, even part of one line. Each gets a different code, and is paid for its own part.
- Directions name the next section along the route, from the seat or from the first stand.
- A fan may place 50 orders in any 24 hours, counting those that were canceled. Sales count toward nobody's limits on orders.
- Canceling an order cancels whatever hasn't been collected. If one stand cancels its half of a split order, the other half stays. Canceled goods go on sale at once, even while they're still in a bag.
- A fan's list has all their open orders, and then those of their latest 40 pickups.

The counter:
- Canceling with "We can't prepare it" or "Nobody came for it" reports no item missing.
- "To put back" shows each bag's tag, fan and goods, earliest canceled first. Those canceled together are in the order that they were placed. The counter's search covers the list, and it's hidden while it's empty. A second marking is refused.
- "Just finished" has the latest 12 pickups, and asks for goods to be put back only while their bag is on that list.

The till and sales:
- A sale has 1 to 10 of each item. Picking goods holds nothing, and a refusal says why, names every item that's short, and keeps what was picked.
- What's picked survives a visit to another screen. Cash or card goes with the last pick, and stays while any is left.
- If a price changes while the till is showing the picks, the next press is stopped once.
- The till lists its stand's sales that are less than 15 minutes old, newest first, including those that are voided. A link beside its heading leads to that list.
- "Sales" starts with the stadium's latest 500, and "Older" and "Newer" go 500 at a time. New sales don't shift an older 500, and "Newer" skips none, so its last step may repeat some. The search and filters cover only the 500 that are showing, and stay set from one 500 to the next.
- A void asks first, and says which counts stay as they are. If a size was dropped and has been added again, a void gives it back.

Counting and moving:
- "Stock" marks an item as running low at a stand that has 1 to 3 of it free.
- No size starts confirmed. A save that changes no count and ticks no "Confirm" says that no count was changed.
- After Back or a reload, a typed count is put back only if nothing that makes a count late has happened since its screen was opened. Otherwise a notice quotes it. An order or a new price doesn't make a count late.
- A move is of any whole number that the first stand can spare. Either stand may be closed or waiting to recount that item, and the product may be off sale. The form shows both stands' counts, holds and reports.
- A move goes by the counts as they are when it's sent, so a sale meanwhile stops it only if too few are left. A refusal says why. What's entered stays on the device until it's moved or canceled, and no screen lists past moves.

After a lost reply:
- An order that turns out to have been saved takes its goods out of the bag, and leaves whatever was added since. The shop and the bag link to it until the fan opens it or orders again.
- At the till, a press with anything changed is stopped once. Taking out any of what was sent, or changing its payment, makes it a new sale even if that's then undone.
- A count that turns out to have been saved leaves its form showing the saved counts.
- Entering anything in a move's form makes it a new move. After a reload the page says so if the move was made, and otherwise the form still has it.
- A manager's other changes, and a fan's new code, are new once their dialog has been closed or their button is pressed again.
