# Reviews

## 2027-01-09, of 8c96707
I read the server, the page and the claims, and then ran scenes against the real page. They tried lost replies at the till, the bag and the move form, followed by a reload, a second tab, a restart, Cancel or a day's wait. They also tried late counts, odd numbers in a move, confirming while the row changes, and paging through 1,001 sales as more came in. On the built server I tried strangers' calls, odd cursors, invitations to taken addresses, two managers demoting each other at once, and 5,998 open pickups at one stand, which I canceled together before a kill and a restart. I found no fault in the choice of stands, the holds, who may see what, or a move's arithmetic.

Each case below starts from `open_for_moves()`: A (section 101, Eve) has 5 of S, 3 of M and 20 of L, B (117) has 2 of M, and a Tee is $20. An *outage* is `set_network(:lost_reply(test_server.every_time))` before the press, a minute's wait, and then `:ok` and another minute.

### Bugs, worst first
1. **After a lost reply, the next buyer's sale isn't recorded if it's for the same goods.**
   - Input: Eve records a cash sale of 1 of L in an outage, and reads "This may or may not have been saved. Please check." She finds it under "Recent sales", so she takes it out of what's picked, and dismisses the notice. Ten minutes later she picks 1 of L for another buyer, chooses Cash and presses "Record sale".
   - Right: two sales, 18 of L and $40.00 in cash, since two people paid. At least the press should be stopped, and not called a sale.
   - Seen: one sale, 19 of L and $20.00. The till clears the picks and says "Sold 1 × Tee (L) for $20.00, by cash.", with a notice "That was the same as your earlier try, so it's been saved only once."
   - Moves do it too. Move 6 of L from A to B in an outage, see 14 and 6 in the form, and press Cancel. Three hours later, enter a second box of 6 in the blank form. It says "Moved 6 × Tee (L) from A to B.", with the same notice, and the counts stay 14 and 6. They should be 8 and 12.
2. **A late count isn't stopped after Back or a reload, and clears a newer report of a missing item.**
   - Input: on A's screen the manager types 25 for L, and follows the link to Stock without saving. Ann orders an L, and Eve cancels it with "Can't find Tee (L)". The manager goes Back, where the field has 25 again, and presses Save. Reloading in place of leaving does the same.
   - Right: the save is stopped once, as it is if the manager stays on the screen. NOTES.md says so of a report that came while they were typing, and README.md says that a late count never undoes one.
   - Seen: the first press saves. The report is gone, and fans are offered 25 of L on a count from before it. The only sign was the "Recount" label by the field.
   - It's also saved at the first press if, while the manager is away, Eve sells 2 of L and 2 are moved in from B.
3. **A late count overwrites another manager's recount that came to the number which the form began with.**
   - Input: one manager types 25 for A's L, and stays on the screen. Eve sells 3 of L, and ten seconds later another manager counts L as 20. The first presses Save. Or, in place of the sale and the count, Eve reports L missing and the other manager confirms 20.
   - Right: the save is stopped once, since a sale or a report came meanwhile (NOTES.md), and a late count never undoes a recount (README.md).
   - Seen: the first press saves 25, with no warning.
4. **A lost reply and a reload order the same bag twice.**
   - Input: Ann, in section 102, presses "Reserve it" for 1 of L in an outage. She's told that it may or may not have been saved, reloads, and presses "Reserve it" again.
   - Right: one order, or a stopped press. README.md says that lost replies never order twice.
   - Seen: after the reload the bag still has the L, and there's no notice or sign of her order. The press makes a second order, so two are held for her. Reloading while a slow reply is on its way also gives two, though there a notice asks her to check.
   - If she doesn't reload, and took the stadium's last S, the bag tells her "Tee (S) has sold out. Take it out to go on.", while it's held for her.
5. **After a lost reply, a visit to the counter empties the till.**
   - Input: Eve records a sale in an outage, and takes it out of what's picked. She picks an S and an M for the next buyer, and follows the links to Counter and back to Till.
   - Right: both are still picked, since NOTES.md says that picks survive a visit to another screen.
   - Seen: the link loads the page afresh, and nothing is picked.
6. **A new price doesn't always stop a sale.**
   - Input: Eve picks 1 of L at $20 and chooses Cash. While she's on Counter, the manager makes the price $25. She returns and presses "Record sale". Picking another item after the change, in place of leaving, does the same.
   - Right: NOTES.md says that if a price changes after goods are picked, the next press is stopped once.
   - Seen: the first press records it at $25 each. The till did show the new total.

### For the owner to decide
Each of these is as NOTES.md or README.md says, and could still hurt someone. I saw each one.
- **Goods that are reported missing can be moved, and are then offered again.** Eve can't find an S. A move of all 5 of S to B succeeds, and a fan is sent to B for 5, though nobody has recounted them.
- **Removing a stand removes stock that has just been moved there.** The manager is asked "Remove B and its stock?", another moves 6 of L to B, and the first confirms. Nothing stops it, and the stadium's L falls from 20 to 14.
- **Saving a count that's unchanged isn't a recount.** Eve sells an L, and the manager finds 19, types 19 and reads "Saved the count of Tee." Voiding that sale then makes it 20. "Confirm" is offered only for a size that's reported missing.
- **One fan can tie up an item for good.** Two free orders held all 20 of A's L, and two days later none was free or could be moved.
