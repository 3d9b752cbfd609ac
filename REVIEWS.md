# Reviews

Of the bugs below, 1 to 4 of the first review are fixed, and so are 1 and 2 of the second. The rest are open.

## 2027-01-09, of 8c96707
I read the server, the page and the claims, and then ran scenes against the real page. They tried lost replies at the till, the bag and the move form, followed by a reload, a second tab, a restart, Cancel or a day's wait. They also tried late counts, odd numbers in a move, confirming while the row changes, and paging through 1,001 sales as more came in. On the built server I tried strangers' calls, odd cursors, invitations to taken addresses, two managers demoting each other at once, and 5,998 open pickups at one stand, which I canceled together before a kill and a restart. I found no fault in the choice of stands, the holds, who may see what, or a move's arithmetic.

Each case below starts from `open_for_moves()`: A (section 101, Eve) has 5 of S, 3 of M and 20 of L, B (117) has 2 of M, and a Tee is $20. An *outage* is `set_network(:lost_reply(test_server.every_time))` before the press, a minute's wait, and then `:ok` and another minute.

### Bugs, worst first
1. **After a lost reply, the next buyer's sale isn't recorded if it's for the same goods.**
   - Input: Eve records a cash sale of 1 of L in an outage, and reads "This may or may not have been saved. Please check." She finds it under "Recent sales", so she takes it out of what's picked, and dismisses the notice. Ten minutes later she picks 1 of L for another buyer, chooses Cash and presses "Record sale".
   - Right: two sales, 18 of L and $40.00 in cash, since two people paid. At least the press should be stopped, and not called a sale.
   - Seen: one sale, 19 of L and $20.00. The till clears the picks and says "Sold 1 × Tee (L) for $20.00, by cash.", with a notice "That was the same as your earlier try, so it's been saved only once."
   - Moves do it too. Move 6 of L from A to B in an outage, see 14 and 6 in the form, and press Cancel. Three hours later, enter a second box of 6 in the blank form. It says "Moved 6 × Tee (L) from A to B.", with the same notice, and the counts stay 14 and 6. They should be 8 and 12.
2. **A late count isn't stopped after Back or a reload, and clears a newer report of a missing item.**
   - Input: on A's screen the manager types 25 for L, and follows the link to Stock without saving. Ann orders an L, and Eve cancels it with "Can't find Tee (L)". The manager goes Back, where the field has 25 again, and presses Save. Reloading in place of leaving does the same.
   - Right: the save is stopped once, as it is if the manager stays on the screen. NOTES.md says so of a report that came while they were typing, and README.md says that a late count never undoes one.
   - Seen: the first press saves. The report is gone, and fans are offered 25 of L on a count from before it. The only sign was the "Recount" label by the field.
   - It's also saved at the first press if, while the manager is away, Eve sells 2 of L and 2 are moved in from B.
3. **A late count overwrites another manager's recount that came to the number which the form began with.**
   - Input: one manager types 25 for A's L, and stays on the screen. Eve sells 3 of L, and ten seconds later another manager counts L as 20. The first presses Save. Or, in place of the sale and the count, Eve reports L missing and the other manager confirms 20.
   - Right: the save is stopped once, since a sale or a report came meanwhile (NOTES.md), and a late count never undoes a recount (README.md).
   - Seen: the first press saves 25, with no warning.
4. **A lost reply and a reload order the same bag twice.**
   - Input: Ann, in section 102, presses "Reserve it" for 1 of L in an outage. She's told that it may or may not have been saved, reloads, and presses "Reserve it" again.
   - Right: one order, or a stopped press. README.md says that lost replies never order twice.
   - Seen: after the reload the bag still has the L, and there's no notice or sign of her order. The press makes a second order, so two are held for her. Reloading while a slow reply is on its way also gives two, though there a notice asks her to check.
   - If she doesn't reload, and took the stadium's last S, the bag tells her "Tee (S) has sold out. Take it out to go on.", while it's held for her.
5. **After a lost reply, a visit to the counter empties the till.**
   - Input: Eve records a sale in an outage, and takes it out of what's picked. She picks an S and an M for the next buyer, and follows the links to Counter and back to Till.
   - Right: both are still picked, since NOTES.md says that picks survive a visit to another screen.
   - Seen: the link loads the page afresh, and nothing is picked.
6. **A new price doesn't always stop a sale.**
   - Input: Eve picks 1 of L at $20 and chooses Cash. While she's on Counter, the manager makes the price $25. She returns and presses "Record sale". Picking another item after the change, in place of leaving, does the same.
   - Right: NOTES.md says that if a price changes after goods are picked, the next press is stopped once.
   - Seen: the first press records it at $25 each. The till did show the new total.

### For the owner to decide
Each of these is as NOTES.md or README.md says, and could still hurt someone. I saw each one.
- **Goods that are reported missing can be moved, and are then offered again.** Eve can't find an S. A move of all 5 of S to B succeeds, and a fan is sent to B for 5, though nobody has recounted them.
- **Removing a stand removes stock that has just been moved there.** The manager is asked "Remove B and its stock?", another moves 6 of L to B, and the first confirms. Nothing stops it, and the stadium's L falls from 20 to 14.
- **Saving a count that's unchanged isn't a recount.** Eve sells an L, and the manager finds 19, types 19 and reads "Saved the count of Tee." Voiding that sale then makes it 20. "Confirm" is offered only for a size that's reported missing.
- **One fan can tie up an item for good.** Two free orders held all 20 of A's L, and two days later none was free or could be moved.

## 2027-01-09, of 6a19e5c
This is the same code, so I looked where the review above didn't, and its six bugs still stand. In scenes I tried changing screens during a slow sale or order, handovers with a lost reply or a cancellation, sizes that change under a typed count, and the tables' sorting, search, filters and ticks. I also tried odd prices and counts, a German browser, a shared tablet, and collecting a split order backward. In Chromium, against the built server, I tried long names and double taps on a phone. On the built server I tried invitations, ADMIN_EMAIL, data from three earlier releases, a mail relay that refuses or hangs, and 30 stands with 200 products. I killed it four times while eight callers sold, voided and moved, and the counts and takings still added up. It refused to start on a journal that was cut in half, or that another server was using.

The cases start from `open_for_moves()`, as above, unless they name the sample stadium.

### Bugs, worst first
1. **A late count isn't stopped by a second report of a missing item, and clears it.**
   - Input: Ann and Bo each order an L. Eve cancels Ann's with "Can't find Tee (L)". On A's screen the manager types 12 for L, and stays there. A minute later Eve cancels Bo's in the same way. A minute after that, the manager presses Save.
   - Right: the save is stopped once. NOTES.md says so of a report that came while they were typing, and README.md says that a late count never undoes one.
   - Seen: the first press says "Saved the count of Tee." The report is gone, and fans are offered 12 of what Eve has just failed to find. Nothing on the screen tells of the second report. Ticking "Confirm" in place of typing does the same, and offers 20.
2. **A buyer who walks away leaves their "Card" or "Cash" chosen for the next sale.**
   - Input: Eve picks 1 of L and chooses Card. The buyer leaves, so she takes the L out, and nothing is picked. Ten minutes later she picks 1 of S for someone who pays cash, and presses "Record sale" without choosing.
   - Right: "Choose cash or card.", since NOTES.md says that it's chosen afresh for each sale.
   - Seen: "Sold 1 × Tee (S) for $20.00, by card.", and the takings have $20.00 under Card and nothing under Cash. "Card" had stayed lit, even after a visit to Counter.
3. **One fan's long name pushes the links off every worker's phone at that stand.**
   - Input: in the sample stadium, a fan joins with the name `christopher.vanderbilt1987@example.com` and orders a scarf. A worker opens that stand's Counter in Chromium, emulating a phone of 390 by 800.
   - Right: the counter fits the phone, with Counter, Till and the other links along the bottom, as it does for the name "Chris". A name may have 100 characters.
   - Seen: the name runs over its card's "…" button and off the screen. The page becomes 494 by 1,014, with the bar of links at its foot, out of view. With a name of 100 Ws it's 1,560 by 3,200, and the Till link is three screens to the right and four down. Handing over still opens in view.
4. **The search on Sales doesn't find a total or a time as it's shown.**
   - Input: Eve sells 2 of L. The row shows "$40.00", and a time such as "2:00 PM". The manager searches for either.
   - Right: that sale, since its amount and time are what a manager has to go on when a buyer comes back.
   - Seen: no rows, as if there were no such sale. "40.00" without the sign finds it. On Pickups, "$20.00" finds nothing either.

Bug 1 of the review above also drops a count. The manager saves 25 for L in an outage, and Eve sells 5. The manager presses Save, and reads that the earlier try was saved. Five more arrive, so the manager types 25 and saves. It says "Saved the count of Tee.", with the "saved only once" notice, and L stays 20.

### For the owner to decide
Each of these may be deliberate, and could still hurt someone.
- **A paid pickup soon can't be looked up.** NOTES.md says that a manager sees every pickup, but Pickups has only the latest 500 that are finished, and no "Older". After 500 cancellations, which ten fans may make in a day, a collected pickup was off the list while its $19.50 was still in the takings.
- **Fans with the same name can't be told apart on Pickups.** Two accounts named Ann differ only by their orders' tags. So a manager who follows README.md's advice on goods that are tied up can't tell which Ann's pickups to cancel, or which account to disable.
- **A disabled manager's invitations still work.** Bo invited a second address as a manager, and was then disabled. The link still set a password, and that account was a manager. A manager has to notice the invitation under People, and withdraw it.
- **Inviting someone again replaces their role and stand.** That's the only way to send a new link, and the form starts with no stand and "Worker or fan". Sent with those, it turned an invited manager at A into a fan, with no warning.
- **The sample stadium replaces the sections without asking.** Sections 1 to 60 became 101 to 132. Its eight products then stay for good, since a product can only be renamed or taken off sale.
