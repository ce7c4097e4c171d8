# Notes

## Open questions about the spec
- **How much is frozen?** A share here is what one role (composer, lyricist, arranger or publisher)
  earns from one work at one performance. If the claims in force on it add up to more than 100%, all
  of that share is frozen, and all of those claims collide. So with claims of 60%, 60% and 10%, the
  10% waits too, since nothing says which claim is wrong.
- **Where does an expired right's money go?** The spec has only paid, frozen and unclaimed. The
  table may pass that money to other roles. Whatever it leaves with the expired right is unclaimed.
- **Are the fees the royalties?** They're taken to be, in one currency, with no commission or tax.

## Rules that must always hold
1. Paid, frozen and unclaimed amounts equal the royalties to the cent.
2. Only an overclaimed share is frozen, so a dispute over the lyrics never freezes an uncontested
   music share.
3. No claim earns anything outside its dates or territory.
4. Nobody is paid from an overclaimed share, and I'm told exactly which claims collide.
5. An uncontested claim gets its percentage of the share, to within a cent.
6. Nobody is paid for a right that has expired.
7. A fee follows the playing time and the society's table, through medleys and arrangements, back to
   their sources.
