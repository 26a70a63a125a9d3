# Notes

## Open questions about the spec
1. **May the reserve gain more beyond its proportion than would have spilled, in a month when the
   parties would have paid for the environment?** The ticket on faults says never, but that can
   clash with rule 6. A is full with 100, an empty reserve has a capacity of 50, the environment
   asks for 10, and the gain is 30. By storage A gains 30, pays 10 and spills 20. If the reserve
   gained only 20, it would pay the 10 itself, and A would still spill 10 beside its empty space.
   For now rule 6 comes first, so the reserve gains 30, pays 10 and keeps the 20. Rule 16 says so.

## Rules that must always hold
1. The parties' holdings and the common reserve always equal the reservoir's contents, in whole
   units. No water appears or vanishes, in the reservoir or in anyone's account.
2. A party releases only its own water and the overflow that it received that month, never another's
   savings. Borrowed water that would spill is no longer savings. All its rounds of releases
   together stay within its request less its cut, and the outlet limits.
3. The environmental release is served before other requests.
4. Water kept in borrowed space spills first, and water in a party's own portion never spills.
5. Nobody holds more than their portion and what they may borrow, and the reservoir never holds more
   than its capacity or releases more than its outlets can pass.
6. A party that goes short ends the month with no water, unless its own outlet or the dam's is at
   its limit. With the same exception, no party is short in a month that spills. Nothing spills
   while the reservoir has room that someone could use.
7. Inflow is divided by the agreed shares, and evaporation by what each has stored. So is a gain,
   but for the three cases below. Whatever its sign, the parties' and the reserve's evaporation add
   up to the reservoir's.
   - The reserve gains only what it has room for or passes to the environment that month, and the
     parties divide the rest by what they have stored. If A holds 60, B 20 and a full reserve 20, a
     gain of 10 goes 8, 2 and 0.
   - If water would spill while the reserve has room, the reserve gains the least that stops the
     spill or leaves it full, and the parties divide the rest by what they have stored. Water that a
     short party can release isn't a spill. If A is full with 100 and releases 3, and the reserve
     holds 20 of 50, a gain of 12 goes 3 and 9, and not 10 and 2. So a lender may give up gain so
     that a borrower's water doesn't spill. If A holds 150 and B 50 in portions of 100, an empty
     reserve of 50 takes all of a gain of 20.
   - If no party has anything stored, the gain is divided as inflow is: the reserve takes what it
     needs, and the rest goes by the inflow shares.
8. Every request is exactly its release, its cut and its shortage together, so a cut isn't a
   shortage, and "short" is always measured after the cut. Only the part of a shortage that the
   party had the water for is put down to the outlets, and that water includes the overflow that it
   received.
9. Overflow goes only to a party with room in its own portion, and no more than it releases or can
   hold there. It's at most its giver's inflow and gain that month, apart from borrowed water that
   would have spilled.
10. Releases of overflow never cut the environmental release, or a party's release of its own water.
11. The surface never shrinks as the reservoir fills. An agreement is refused if any point of its
    curve, even above the capacity, has a smaller area than the one before.
12. A drought plan never cuts essential use or the environmental release.
13. A party's stage depends only on its own plan, its opening storage, its previous stage and the
    month of the year. One that opens with a full portion is never cut.
14. A month that's refused changes nothing, neither a storage nor a stage.
15. Offering borrowed water changes only what would have spilled. Given the same gains, no closing
    storage changes and no release falls.
16. The reserve never gains more beyond its proportion than would have spilled, apart from what it
    then pays for the environment in the parties' place (question 1).

## Other rules that a user would notice
- The reserve has the first call on inflow, and not a share of it.
- Each month gives its own depth of evaporation.
- When the reserve runs out, the parties make up the environmental release by what they hold, so in
  a long drought it falls on those who saved. If two parties hold 100 each and one draws it all, the
  other pays 60 of next month's 60, and not 30.
- Overflow gets room before borrowed water, even the borrower's own overflow. That's the risk of
  borrowing. With portions of 100, a borrower that's at its limit with 150 and gets 40 of inflow
  ends with 110, and the lender goes from 50 to 90.
- Each division is rounded by itself. Odd units go to the largest remainders, and a tie goes to the
  party that's listed first, with the reserve last. Nothing is carried forward, so choose a unit
  that's small beside the flows. With shares of 96 to 4 and an inflow of 10 a month, the second
  party never gets any.
- Evaporation is rounded to the nearest unit, with a half going to the even one. The area between
  two points of the curve isn't rounded first. A loss is never more than the reservoir holds. A gain
  may be, but with the month's inflow it's at most 10^18, and the rest of it isn't counted.
- A gain is its holder's own water from then on, so it can be released, overflow or spill that
  month. In a wet month nobody's evaporation is positive.
- Neither a shortage nor a cut is owed later. Each month's requests stand alone.
- A stage holds for the whole month, so a party can be cut while the reservoir spills. The water
  that a cut saves is stored like any other: it evaporates, pays for the environment and may spill.
- Essential use is spared the cut, but isn't guaranteed, and has no first call on the outlet.
- A trigger of 0 never starts its stage, but a party that's already in that stage or a deeper one is
  held there while its storage is below the lift margin.
- A list of triggers needs the month of the year even if all twelve are the same. A library caller's
  months of the year needn't follow one another. A month that lacks one, and also has the wrong
  number of requests, is refused for its requests.
- A restriction goes on through a change of stage, and only a month at stage 0 ends it. Totals that
  a library caller starts partway through a run count restrictions and the lowest storage from
  there.
- A plan that breaks a rule is refused by its party's name. A malformed value in one, such as a
  percentage of 12.5, is refused by its place in the file, as in `parties[0].drought_plan`.
- Overflow that's handed back and divided again is only stored, since the dam's outlet is full by
  then. The outlet isn't shared out afresh, even if that overflow goes to a party that's short.
- A busy outlet only ever lowers what a party took of borrowed water by its inflow share. If B and C
  take 45 and 15, and the dam can pass 45, they release 30 and 15 even if C has twice B's capacity.
- Spills don't use the outlet, and don't count toward the environmental release.
- Parties borrow from each other's empty space as a pool, free and without consent, and never from
  the reserve's. Borrowers who are pushed out spill in proportion to what each would have borrowed.
- When only some overflow finds room, each party's is passed on and spilled in the same proportion.
- A party's capacity and inflow share are at least 1, and the shares add up to at most 10^18. Names
  have to differ by more than the spaces around them, of whatever kind. Any other difference will
  do, even of case, and a party may be called Reserve or Total, like the summary's last columns.
- A falling area is the reason for a refusal only if nothing else is wrong with the agreement.
- An unknown field or column, an empty cell, or a month that's missing or repeated is refused, and
  then no report is printed.
- In the parties' CSV, a name that a spreadsheet would run as a formula gets a ' before it.
