# Notes

## Open questions about the spec
- **Should the accounts that a removed admin added go with them?** They stay, since the crews need
  them. But that admin chose their first passwords, and may have added one for their own use. So
  whoever removes an admin should go through the list of members too.
- **Which of two admins is the earlier, in data from before their order was recorded?** The one with
  the earlier time in their id, since that's all that the data has. It's the wrong one if the clock
  was set back past the first before the second was added. An admin who's added now can remove both.

## Rules that must always hold
1. Closing the valves that a pack names leaves no open path out of the broken section.
2. A stuck valve never ends the trace, so a crew is never told to rely on one. Nor does a valve that
   has an open break.
3. Every file for the section and its boundary valves is in the pack, or the pack is marked
   incomplete and names what's missing.
4. A pack never holds more than the tablet's allowance.
5. A fallback file never takes the room of an essential one.
6. A file takes space only once, however many assets it's linked to.
7. Only records staff change the network and its files, and strangers see none of it.
8. A pack names every loose end in its section and every valve to close that has no card, and nothing
   else in those lists. So does each of its fallbacks.
9. An upload that's accepted is linked to every asset that it named, and one that's refused changes
   nothing.
10. The newest admin can never be removed, and a removed admin sees nothing.

## Other rules
- A water network's plans are sensitive, so nobody can sign up. An admin adds crews and records staff.
- An admin may remove any admin who was added before them, whatever the clock said. Removing oneself
  or a later admin gets 403.
- Admins come only from the server's settings, and each name works there once, in any case of letters.
  So a removed admin isn't added back, and one who forgets their password needs a new name. A name that
  a crew or records staff already has doesn't become an admin.
- Ids and junction names are 1 to 64 letters, digits, `-` or `_`, and case matters.
- An asset's kind can't change, and one with an open break can't be removed. Both get 409.
- Saving a valve again doesn't clear its stuck mark. But one that's removed and added again is a new
  valve, so reloading the network by removing everything first loses what the crews have found.
- A break may be on any asset. Reporting one on a valve marks it as stuck, and closing the break
  doesn't clear that. Clearing the mark gets 409 until every break on the valve is closed.
  If older data has such a valve unmarked, the server marks it when it starts.
- Any crew may close any break, and that break's pack is then gone.
- A pack is a manifest, with a download for each file. A tablet that loses its signal then keeps the
  files it has, and those are the ones that matter most.
- Only the files' bytes count against the allowance, and not the manifest's.
- If no valve stands between the break and a supply, the pack is still built, and says so.
- A junction is loose if just one asset in the whole network has an end there. `loose_ends` has those
  of the pack's `section`, or of a fallback's own `section` and `if_fails`, once each in byte order.
- A valve has a card if a file of kind `valve_card` is linked to it, even one that's omitted for lack
  of room. `valves_without_card` has the rest of a pack's or a fallback's own `valves`, in their order.
- Those two lists are only warnings. A pack with a loose end can be isolated, and one with a valve
  that has no card, or any asset that has no files, can be complete.
- A working valve with both ends in the section isn't one to close, but its files are essential, as a
  stuck valve's are.
- Files go in by kind: valve cards, pipe drawings, and then site photos. Within a kind, the broken
  asset's are first, then the boundary valves', and then the rest from the nearest, counted in assets.
  Fallback files go by kind too. A file that doesn't fit is skipped, and smaller ones may follow it.
- If an essential file doesn't fit, fallback files may use the room that's left.
- A pack isn't incomplete if only fallback files are left out. They're still named, and each fallback
  says whether its own files are all there.
- A pack isn't saved, and each request builds it from the records as they are. If a file is removed
  before the tablet downloads it, the download gets 404, and the tablet should ask for the pack again.
- Uploading the same bytes again gets 200 and not 201. It keeps one copy, under the new name and kind,
  and adds the new links to the old. To revise a drawing, upload the new one and remove the old.
- An upload with a query field other than `name`, `kind` and `asset` gets 400 `unknown_name`, with the
  first such field in `field`, whatever else is wrong with its query. It needn't have an `asset`.
  Other routes ignore a query's unknown fields.
- An empty file is refused, and so is a name with a slash or a control character.
- Two files in a pack may have the same name, so a tablet has to save them under their ids.
- A file stays when its last link goes.
- The quotas are 4 TiB of files, 2,000,000 files and 100,000 open breaks. A note is up to 2,000 bytes.
  All crews share the one quota of breaks, so when it's full nobody can report until some are closed.
- A pack gets 507 if it takes over 1 GiB to build, as one with 6,000,000 links does, counting its
  fallbacks'. Removing a file gets 422 if it takes over a second, as one with 400,000 links does.
- Anyone but an admin who forgets their password is removed and added again.
