# Notes

## Rules that must always hold
1. Closing the valves that a pack names leaves no open path out of the broken section.
2. A stuck valve never ends the trace, so a crew is never told to rely on one. Nor does a valve that
   has an open break.
3. Every file for the section and its boundary valves is in the pack, or the pack is marked
   incomplete and names what's missing.
4. A pack never holds more than the tablet's allowance.
5. A fallback file never takes the room of an essential one.
6. A file takes space only once, however many assets it's linked to.
7. Only records staff change the network and its files, and strangers see none of it.
8. A pack names every loose end in its section and every valve to close that has no card, and nothing
   else in those lists. So does each of its fallbacks.
9. An upload that's accepted is linked to every asset that it named, and one that's refused changes
   nothing.
10. The newest admin can never be removed, and a removed admin sees nothing.
11. A crew is never told to open a valve that a break still holds, and a hold ends only when it is
    released.
12. A pack's `goes_dry` and the outage's `dry` name every main that loses water, and no other.
13. A corrected break keeps its id, the time of its report and every valve that it holds.
14. A correction that's refused changes nothing.
15. A full disk never keeps a crew who are logged in from a pack or its files, unless the server has
    something that it must save at its start.
16. A file whose upload has just been accepted downloads with the bytes that were sent. A repeat under
    its key isn't another upload.
17. An upload never changes a file's kind for an asset that it didn't name.

## Other rules
- A water network's plans are sensitive, so nobody can sign up. An admin adds crews and records staff.
- An admin may remove any admin who was added before them, whatever the clock said. Removing oneself
  or a later admin gets 403.
- In data from before the admins' order was recorded, the earlier of two is the one with the earlier
  time in their id. That's the wrong one if the clock was set back past the first before the second
  was added. An admin who's added now can remove both.
- The accounts that a removed admin added stay, since the crews need them. But that admin chose their
  first passwords, so whoever removes an admin should go through the list of members too.
- Admins come only from the server's settings, and each name works there once, in any case of letters.
  So a removed admin isn't added back, and one who forgets their password needs a new name. A name that
  a crew or records staff already has doesn't become an admin.
- Every list, including the members, has 100 items on a page unless `limit` asks for 1 to 1,000. Any
  other `limit` gets 400, and a `from` that isn't one of that list's cursors gets the first page.
- Ids and junction names are 1 to 64 letters, digits, `-` or `_`, and case matters.
- An asset's kind can't change, and one with an open break can't be removed. Both get 409.
- Saving a valve again doesn't clear its stuck mark. But one that's removed and added again is a new
  valve, so reloading the network by removing everything first loses what the crews have found.
- A break may be on any asset. Reporting one on a valve marks it as stuck from then, unless it's stuck
  already. Closing the break or correcting it to another asset doesn't clear that. Clearing the mark gets
  409 while any open break is on the valve. If older data has such a valve unmarked, the server marks it
  when it starts.
- Any crew may close any break, and that break's pack is then gone.
- Any member may correct any break's `asset`, `note` or both. A field that's left out keeps its value,
  an empty `note` clears the note, and a correction that changes nothing is no error. The break keeps
  its place in the list, and its holds even if its new pack doesn't name them. Nothing else changes,
  apart from a valve's stuck mark.
- Correcting a break onto a working valve marks that valve as stuck, as a report would. The mark is how
  packs, the outage and shutting know of it, so no other crew is told to rely on a broken valve (rule 2).
- A correction with a malformed value, a null or an unknown field gets 400, as a report does. Otherwise
  an unknown break gets 404, and then an unknown asset 409 `unknown_asset`. It isn't another break, so
  it works while the quota of breaks is full.
- A correction that's repeated under its `idempotency-key` doesn't undo a later correction. It gets
  its first reply, or 409 `already_done` if the break's holds took that over 1 MiB.
- A break holds a valve from when its crew says that they're shutting it until they release it. Any
  member may do either, for any break and any valve, and several breaks may hold one valve. Shutting a
  valve that the break holds already, or releasing one that it doesn't hold, is no error.
- Shutting a valve that the break holds already gets 204 even if the valve has since become stuck, since
  the request may be a repeat whose first reply was lost. Its `stuck_since` and the pack still show that.
- Shutting or releasing takes up to 500 ids, all or none. More get 400, as does a malformed id, and
  then an unknown break gets 404. Otherwise the first bad id decides the 409, and `field` says which it
  is: `unknown_asset`, `not_a_valve`, or, only when shutting, `stuck_valve`. A body over 64 KiB gets
  413 before any of those, as on other routes.
- A release's `not_held` has the valves sent that the break didn't hold just before it, whether or not
  another break does. It's only a warning, so each of them is in `open` or `leave_shut` too.
- A release that's repeated under its `idempotency-key` drops no more holds, but its `open` and
  `leave_shut` are worked out again, since one of its valves may have been shut in the meantime. It gets
  the `not_held` of its first reply, or an empty one if that came from a build that sent none.
- Closing a break that holds a valve, or removing a held valve, gets 409 `still_held`, unless that
  valve has an open break, which gets `open_break`. A valve keeps its holds if it's saved again or
  becomes stuck.
- A junction has water if a supply reaches it without passing a shut valve, and a main has water if
  its ends do. A stuck valve always lets water through, even if it's held.
- For a pack, *before* is with only the valves that other breaks hold shut, and *after* is with every
  held valve and all of its `valves` shut. `goes_dry` has the mains outside `section` that have water
  before and none after. `fed_valves` has those of `valves` whose outer end has water after.
- Holds never change the trace. The dry mains add no files, and fallbacks get neither list.
- The outage's `shut` has every held valve. Its `dry` has the mains that would have water with no
  valve shut, and have none with those shut.
- `holds`, `held_by` and the lists of a release, the outage, `goes_dry` and `fed_valves` are always
  there, in byte order, with no repeats.
- With 200,000 assets, the outage may take two seconds, and a pack two seconds longer than it would
  without `goes_dry` and `fed_valves`.
- A pack is a manifest, with a download for each file. A tablet that loses its signal then keeps the
  files it has, and those are the ones that matter most.
- Only the files' bytes count against the allowance, and not the manifest's.
- If no valve stands between the break and a supply, the pack is still built, and says so.
- A junction is loose if just one asset in the whole network has an end there. `loose_ends` has those
  of the pack's `section`, or of a fallback's own `section` and `if_fails`, once each in byte order.
- A valve has a card if a file of kind `valve_card` is linked to it, even one that's omitted for lack
  of room. `valves_without_card` has the rest of a pack's or a fallback's own `valves`, in their order.
- Those two lists are only warnings. A pack with a loose end can be isolated, and one with a valve
  that has no card, or any asset that has no files, can be complete.
- A working valve with both ends in the section isn't one to close, but its files are essential, as a
  stuck valve's are.
- Files go in by kind: valve cards, pipe drawings, and then site photos. Within a kind, the broken
  asset's are first, then the boundary valves', and then the rest from the nearest, counted in assets.
  Fallback files go by kind too. A file that doesn't fit is skipped, and smaller ones may follow it.
- If an essential file doesn't fit, fallback files may use the room that's left.
- A pack isn't incomplete if only fallback files are left out. They're still named, and each fallback
  says whether its own files are all there.
- A pack isn't saved, and each request builds it from the records as they are. If a file is removed
  before the tablet downloads it, the download gets 404, and the tablet should ask for the pack again.
- Uploading the same bytes again gets 200 and not 201. It keeps one copy, under the new name and kind,
  and adds the new links to the old. To revise a drawing, upload the new one and remove the old.
- Under another kind, that upload has to name every asset that the file is linked to. Otherwise it gets
  409 `other_kind`, with `field` "kind", if nothing else refuses it. A request's headers hold 32 KB, so
  a file with more assets than fit there has to be unlinked from some first.
- The copy that's kept is the new one, so uploading a file again mends one that's damaged or missing on
  the disk. But a repeat under its `idempotency-key` gets the first reply and saves nothing, or it
  could undo a later rename, unlinking or removal. So mending a file takes a new key, or none.
- A download that's under way isn't affected when its file is uploaded again. One that's resumed after
  that gets 200 and the whole file, and not 206, since each copy has its own `etag`.
- An upload with a query field other than `name`, `kind` and `asset` gets 400 `unknown_name`, with the
  first such field in `field`, whatever else is wrong with its query. It needn't have an `asset`.
  Other routes ignore a query's unknown fields.
- An empty file is refused, and so is a name with a slash or a control character.
- Two files in a pack may have the same name, so a tablet has to save them under their ids.
- A file stays when its last link goes.
- The quotas are 4 TiB of files, 2,000,000 files, 100,000 open breaks and 100,000 holds. A note is up to
  2,000 bytes. All crews share the quotas of breaks and holds, so when one is full, everyone gets 409
  for another until some are closed or released.
- On a full disk the server starts, and answers the reads of members who are logged in. Changes get
  507, and so may a login. A new admin who can't be saved is left out until a start that has room. It
  refuses to start only if it has to save first: a new store, the tables that an older build didn't
  have, or the mark for a broken valve in older data.
- A pack gets 507 if it takes over 1 GiB to build, as one with 6,000,000 links does, counting its
  fallbacks'. Every pack reads the whole network, as the outage does, and 3,000,000 assets with the
  longest names fit in that, but 4,500,000 don't.
- Removing a file gets 422 if it takes over a second, as one with 400,000 links does.
- Anyone but an admin who forgets their password is removed and added again.
