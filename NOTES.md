# Notes

## Rules that must always hold
1. The parties' holdings and the common reserve always equal the reservoir's contents, in whole
   units. No water appears or vanishes, in the reservoir or in anyone's account.
2. Nobody holds more than their portion and what they may borrow, the reservoir never holds more
   than its capacity, and no outlet passes more than its limit.
3. The environmental release is served first, and no drought plan cuts it. The parties' releases of
   their own water come next, and releases of overflow never lower either.
4. A party releases only its own water and the overflow that it received that month, never another's
   savings. Borrowed water that would spill is no longer savings.
5. Every request is exactly its release, its cut and its shortage together, so no more is released
   than the request less the cut, and "short" is always measured after the cut. Only the part of a
   shortage that the party had the water for, counting the overflow that it received, is put down to
   the outlets.
6. Unless its own outlet or the dam's is at its limit, a party that goes short ends the month with
   no water, and no party is short in a month that spills.
7. Nothing spills while the reservoir has room, even if that room is the reserve's. Water kept in
   borrowed space spills first, and water in a party's own portion never spills.
8. Overflow goes only to a party with room in its own portion, and no more than it releases or can
   hold there. It's at most its giver's inflow and gain that month, apart from borrowed water that
   would have spilled.
9. Offering borrowed water changes only what would have spilled. Given the same gains, no closing
   storage changes and no release falls.
10. Inflow is divided by the agreed shares, and evaporation by what each has stored. So is a gain,
    but for the three cases below. Whatever its sign, the parties' and the reserve's evaporation add
    up to the reservoir's, and none has the opposite sign.
    - The reserve gains only what it has room for or passes to the environment that month, and the
      parties divide the rest by what they have stored. If A holds 60, B 20 and a full reserve 20, a
      gain of 10 goes 8, 2 and 0.
    - If water would spill while the reserve has room, the reserve gains the least that stops the
      spill or leaves it full, and the parties divide the rest by what they have stored. Water that
      a short party can release isn't a spill. If A is full with 100 and releases 3, and the reserve
      holds 20 of 50, a gain of 12 goes 3 and 9, and not 10 and 2. So a lender may give up gain so
      that a borrower's water doesn't spill. If A holds 150 and B 50 in portions of 100, an empty
      reserve of 50 takes all of a gain of 20.

      Beyond its proportion, the reserve gains no more than would have spilled, and what it then
      pays for the environment in the parties' place. If A is full with 100, the environment asks
      for 10 and the gain is 30, an empty reserve of 50 gains all 30, pays 10 and keeps the 20 that
      would have spilled.
    - If no party has anything stored, the gain is divided as inflow is: the reserve takes what it
      needs, and the rest goes by the inflow shares.
11. The surface never shrinks as the reservoir fills. An agreement is refused if any point of its
    curve, even above the capacity, has a smaller area than the one before.
12. A party's stage depends only on its own plan, its opening storage, its previous stage and the
    month of the year. A plan never cuts essential use, or a party that opens with a full portion.
13. A month that's refused changes nothing, neither a storage nor a stage.

## Other rules that a user would notice
**Dividing the water**
- Each division is rounded by itself. Odd units go to the largest remainders, and a tie goes to the
  party that's listed first, with the reserve last. Nothing is carried forward, so choose a unit
  that's small beside the flows. With shares of 96 to 4 and an inflow of 10 a month, the second
  party never gets any.
- A gain, or the water that a cut saves, is stored like any other water of its holder's. It
  evaporates, pays for the environment, and may overflow or spill.
- Parties borrow from each other's empty space as a pool, free and without consent, and never from
  the reserve's.
- Overflow that's handed back and divided again is only stored, since the dam's outlet is full by
  then. The outlet isn't shared out afresh, even if that overflow goes to a party that's short.
- A busy outlet only ever lowers what a party took of borrowed water by its inflow share. If B and C
  take 45 and 15, and the dam can pass 45, they release 30 and 15 even if C has twice B's capacity.
- Spills don't use the outlet, and don't count toward the environmental release.
- Neither a shortage nor a cut is owed later. Each month's requests stand alone.

**Drought plans**
- Essential use is spared the cut, but isn't guaranteed, and has no first call on the outlet.
- A trigger of 0 never starts its stage, but a party that's already in that stage or a deeper one is
  held there while its storage is below the lift margin.
- A list of triggers needs the month of the year even if all twelve are the same. A month that lacks
  one, and also has the wrong number of requests, is refused for its requests.
- Totals that a library caller starts partway through a run count restrictions and the lowest
  storage from there.

**Input and reports**
- A party's capacity and inflow share are at least 1.
- Names have to differ by more than the spaces around them, of whatever kind. Any other difference
  will do, even of case, and a party may be called Reserve or Total, like the summary's last
  columns.
- An unknown field or column, an empty cell, or a month that's missing or repeated is refused, and
  then no report is printed.
- A plan that breaks a rule is refused by its party's name. A malformed value in one, such as a
  percentage of 12.5, is refused by its place in the file, as in `parties[0].drought_plan`.
- A falling area is the reason for a refusal only if nothing else is wrong with the agreement.
- In the parties' CSV, a name that a spreadsheet would run as a formula gets a ' before it. That
  name and any negative figure are then in quotes, and so is the rest of their row.
