# Notes

## Open questions
None.

## Rules that always hold
Who may see and do what:
- A visitor can only sign in or join. Anyone who joins is a fan.
- A fan sees the shop and their own orders, and nobody else's. They place and cancel only their own.
- A worker is someone whom a manager has posted to one stand. They see that stand's pickups and no other's.
- Only a stand's own workers set its pickups aside and hand them over.
- Only a manager changes the sections, the stands, the products, the counts of stock and who works where, and only a manager moves stock. A manager sees every pickup, and may cancel one.
- Only the fan ever sees their pickup code. Workers and managers don't.
- Only a stand's own workers sell there to people who walk up. They see that stand's sales and no other's. A manager sees every sale, and a fan none.
- A stand's workers can void its sales that are less than 15 minutes old. A manager can void any sale, at any time.

Finding a stand:
- Distance is counted in sections, the shorter way around the ring.
- A fan is sent to the nearest open stand that has their whole order.
- An order is split only when no single open stand can fill it, and then between the pair with the shortest walk.
- A pair's walk is from the seat to one stand, on to the other, and back to the seat.
- A fan gets exactly what they ordered, at the stands and prices that they were shown, or else nothing is ordered.

Holding goods:
- Goods that are held for one fan are never promised to another until that pickup is collected or canceled. So a stand never holds more than it has.
- A hold doesn't run out by itself.
- A new pickup is at an open stand, of goods that are on sale and not waiting for a recount, at today's prices.
- An item that's reported missing isn't offered at that stand again until a manager recounts or confirms that very size.
- A new pickup's tag, which is written on its bag, differs from those of its stand's other open pickups, and from those on its list to put back.
- A pickup that's canceled after it was set aside stays on its own stand's "To put back" list, and on no other's, until a worker there marks it put back. Nobody else can.
- Goods are handed over only after they've been set aside, and only with the fan's code and a payment.
- A fan is never newly told that nobody came for goods that weren't set aside.
- Nobody is charged twice: a pickup that's been collected or canceled never changes again, except that a canceled one's bag is marked put back. That changes no count, hold or takings, and nothing that the fan sees.
- What's in a pickup, what it costs, where it is and whose it is never change.
- A count changes only by what's handed over, by a sale or its void, by a manager's move, or by a manager's recount of that item at that stand. Loading the sample, removing an unused stand and dropping a size are the only exceptions, to this and to the rule on missing items.

Selling to people who walk up:
- Goods that are held for a fan, set aside or not, are never sold to someone who walks up.
- A sale is at an open stand, of goods that are on sale and not waiting for a recount. It goes through whole, at the prices shown, or not at all.
- A sale lowers its own stand's counts by exactly what was sold, once, even if it's sent again after a lost reply.
- A sale's goods, prices, payment, stand, worker and time never change, and it stays on record.
- A void is of the whole sale, and happens once. Its goods go back on the counts, except an item that a manager has recounted or confirmed at that stand since the sale, or a size that the product no longer has. So it gives back no more than was sold, and never adds to a later recount.
- A void never clears a report of a missing item.
- A sale's payment is one that was chosen for that sale.

Moving stock:
- A move lowers one stand's count of an item and raises another's by the same number, together or not at all. It changes no other count, and never the stadium's total.
- A move happens once, even if it's sent again after a lost reply.
- Goods that are held for a fan are never moved, and nor are their pickups.
- A move isn't a recount. It clears no report of a missing item, and an earlier sale's void still gives its goods back to the stand that sold them.
- No count passes 99,999. So a move leaves room for all that voids could still give back to the count that it raises, and a void is never refused for lack of room.

Lost replies and late counts:
- Each sale, move, count or order that someone is told was saved is saved exactly once, whatever replies were lost.
- A press repeats an earlier try only while what was sent is still entered. Once the picks are emptied, the form is canceled, or the person has been told what became of that try, the next one is new. It may be stopped once, to say that the earlier try was saved.
- A fan whose order was saved with no reply is told of it, and led to it, before they can make a second on that device.
- A count or confirmation that was entered before a handover, sale, void, move, recount or report of that product at that stand is never saved at the first press. That includes a second report, and a void that gives nothing back.

## Other rules
- Sections are numbered clockwise, and the last is next to the first. A ring has 2 to 120 of them, and starts as 101 to 132.
- If two stands or pairs are equally good, the one with the lower section number wins. Pairs are compared by their lower section, and then by their higher one.
- In a split order the nearer stand comes first, or the one with the lower section if they're as near. It supplies all that it can, even part of one line. Each stand gets a different code, and is paid for its own part.
- An order that would take three stands is refused.
- An order has up to 12 different items, and up to 10 of each. A fan may have 3 orders open at a time, and may place 50 in any 24 hours, counting those that were canceled.
- Canceling an order cancels whatever hasn't been collected. If one stand cancels its half of a split order, the other half stays.
- A worker can cancel with "We can't prepare it" only before a pickup is set aside, and with "Nobody came for it" only after. Neither reports an item missing.
- Canceled goods go on sale at once, even while they're still in a bag.
- "To put back" shows each bag's tag, fan and goods, earliest canceled first. Those canceled together are in the order that they were placed. The counter's search covers the list, and it's hidden while it's empty. A second marking is refused. Pickups that were canceled before the list existed aren't on it.
- "Just finished" asks for goods to be put back only while their bag is on "To put back".
- Old orders are kept.
- A sale has 1 to 12 different items, and 1 to 10 of each. It doesn't count toward anyone's limits on orders.
- Picking goods at the till holds nothing. A refusal says why, names every item that's short, and keeps what was picked. Cash or card goes with the last pick, and stays while any is left. What's picked survives a visit to another screen, but not a reload.
- If a price changes after goods are picked, the next press is stopped once. If a sale's reply is lost, pressing again finishes that same sale, and a press with anything changed is stopped once. Taking out any of what was sent, or changing its payment, makes it a new sale even if that's then undone.
- The till lists its stand's sales that are less than 15 minutes old, newest first, including those that are voided. A link beside the till's heading leads to that list, and keeps what's picked.
- "Sales" starts with the stadium's latest 500, and "Older" and "Newer" go 500 at a time, to every sale. New sales don't shift an older 500, and "Newer" skips none, so its last step may repeat some. The search and filters cover only the 500 that are showing, and stay set from one 500 to the next.
- A void asks first, and says which counts stay as they are. A closed stand's sales can still be voided. If a size was dropped and has been added again, a void gives it back.
- Cash and card takings include the sales that were made in the last 24 hours and aren't voided, and "Walk-up" is their part. "Collected" counts only pickups.
- After 5 wrong tries a code stops working, and the fan has to get a new one from their order. It always differs from the one that it replaces.
- A save clears a size's report only if the manager changes that size's count, or ticks its "Confirm". No size starts confirmed. A save with neither says that no count was changed.
- After Back or a reload, a typed count is put back only if that product has had no handover, sale, void, move, recount or report at that stand since its screen was opened. Otherwise a notice quotes it. An order or a new price stops no count.
- If a count's reply is lost and it turns out to have been saved, its form goes back to showing the saved counts.
- A count can't be set below what's held. Cancel those pickups first.
- A move is of a whole number from 1 up to what the first stand has and doesn't hold, to a different stand. Either stand may be closed or waiting to recount that item, and the product may be off sale. The form shows both stands' counts, holds and reports.
- A move goes by the counts as they are when it's sent, so a sale meanwhile stops it only if too few are left. A refusal says why, and keeps what was entered. Moves are saved, but no screen lists them.
- If a move's reply is lost, sending it again finishes that same move, unless anything has been entered since. After a reload the page says so if it was made, and otherwise the form still has it. What's entered stays on the device until it's moved or canceled.
- A closed stand takes no new orders and sells nothing, and still hands over the orders that it has. The same goes for a product that's off sale.
- A stand can't move while it has open pickups, and the sections can't be renumbered while any stand has.
- A stand that has ever had a pickup or a sale can be closed, but not removed. Removing an unused stand removes all its stock, including any that was moved there. A size can't be dropped from a product while a stand has some.
- Disabling an account takes its owner off their stand, and leaves their orders for a manager to cancel.
- A bag stays on the fan's device, and holds nothing until they reserve it. On a phone, its stand, total and "Reserve it" come into view once it has a section.
- An order that was saved with no reply takes its goods out of the bag, and leaves whatever was added since. The shop and the bag link to it until the fan opens it or orders again.
- A manager's other changes, and a fan's new code, are also new once their dialog has been closed or their button is pressed again.
- Directions name the next section along the route, from the seat or from the first stand.
- An open stand gets orders even if nobody works there. The manager is warned. Someone who hasn't accepted their invitation doesn't count as a worker.
- A fan's list has all their open orders, and those of their latest 40 pickups. A counter shows its latest 12 finished pickups.
- From one internet address, 5,000 people an hour can join, and 500 can ask for a new password.
- Prices are in US dollars. Fans pay at the stand, and the app only records whether it was by cash or card.
