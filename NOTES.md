# Notes

## Open questions about the spec
- **How do stations talk?** The spec gives no protocol, so this program defines a small HTTP one,
  through one gateway. A real system has to be adapted to it.
- **Can a station refuse an installation that's out of date?** It has to. A rider can take a bike
  between the worker's look at a station and its order to install, so no worker can keep the
  minimum alone. Each order names the station's revision, and the station refuses it if that has
  changed.
- **What tells a late message from a new one?** Each lock numbers its own reports, since stations'
  clocks can differ. A lock whose numbering starts again, as a replaced one's might, is ignored
  until it passes its old number or the campaign gets a new state folder.
- **What's a workshop bike?** It could be one that's in the workshop, or one that has to go there.
  Both are listed, each with its reason.
- **Where does local demand come from?** The operator gives each station's expected rentals for each
  hour of the day. Weekdays and weekends aren't told apart.

## Rules that must always hold
1. Copying never stops anyone from renting a bike. Only the installation takes a bike out of
   service, and only once the bike has every chunk.
2. An installation never begins if it would leave its station below its minimum of available bikes.
3. A transfer carries on from the chunk count that the bike itself reported, at whatever station.
4. A late message from a previous station never changes where a bike is.
5. A station never feeds more bikes at once than it has slots, and a free slot goes to the bike
   that's closest to done.
6. The final list has each bike of the fleet exactly once, and calls it updated only if its lock
   reported that it runs the new software.
