# Notes

## Rules that must always hold
1. Closing the valves that a pack names leaves no open path out of the broken section.
2. A stuck valve never ends the trace, so a crew is never told to rely on one. Nor does a valve that
   has an open break.
3. Every file for the section and its boundary valves is in the pack, or the pack is marked
   incomplete and names what's missing.
4. A pack's files never take more than the tablet's allowance.
5. A fallback file never takes the room of an essential one.
6. A file takes space only once, however many assets it's linked to.
7. Only records staff change the network and its files, and strangers see none of it.
8. A pack names every loose end in its section and every valve to close that has no card, and nothing
   else in those lists. So does each of its fallbacks.
9. An upload that's accepted is linked to every asset that it named, and then downloads with the bytes
   that were sent. It never changes a file's kind for an asset that it didn't name. One that's refused
   changes nothing, and a repeat under its key isn't another upload.
10. The newest admin can never be removed, and a removed admin sees nothing.
11. A crew is never told to open a valve that a break still holds, and a hold ends only when it is
    released.
12. A pack's `goes_dry` and the outage's `dry` name every main that loses water, and no other.
13. A corrected break keeps its id, the time of its report and every valve that it holds. A correction
    that's refused changes nothing.
14. A full disk never keeps a crew who are logged in from a pack or its files, unless the server has
    something that it must save at its start.

## Other rules

### Members
- Nobody can sign up, since a water network's plans are sensitive. Anyone but an admin who forgets their
  password is removed and added again.
- Admins come only from the server's settings, where each name works once, in any case of letters, and
  not if another member has it. So a removed admin isn't added back, and one who forgets their password
  needs a new name. An admin may remove one who was added before them, whatever the clock said, and gets
  403 for themselves or a later one. Admins from before that order was recorded come first, by the times
  in their ids, which are wrong if the clock was set back between them.
- The accounts that a removed admin added stay, since the crews need them. But that admin chose their
  first passwords, so whoever removes an admin should go through the list of members too.
- Logging out ends only that session, and changing a password ends all of the member's old ones.

### Requests
- When a change to the records is repeated under its `idempotency-key`, the repeat saves nothing, and gets
  the first reply. So it doesn't undo a later change, bring back a released hold or a removed file, or
  mend a damaged file. Two replies differ:
  - A release's `open` and `leave_shut` are worked out again, since one of its valves may have been shut
    in the meantime. Its `not_held` is empty if the first reply came from a build that sent none.
  - A correction gets 409 `already_done` if the break's holds took its first reply over 1 MiB.
- A list has 100 items on a page unless `limit` asks for 1 to 1,000. Any other `limit` gets 400, and a
  `from` that isn't one of that list's cursors gets the first page.
- `holds`, `held_by`, `loose_ends`, `goes_dry`, `fed_valves` and the lists of a release and the outage are
  always there, in byte order, with no repeats. `valves_without_card` is in the order of `valves`.

### The network and its breaks
- Ids and junction names are 1 to 64 letters, digits, `-` or `_`, and case matters.
- An asset's kind can't change, and trying gets 409. Removing an asset gets 409 `open_break` if it has
  one, and otherwise 409 `still_held` if it's held, as does closing a break that holds a valve.
- Saving a valve again keeps its stuck mark and its holds. But one that's removed and added again is a new
  valve, so reloading the network by removing everything first loses what the crews have found.
- A break may be on any asset. Any member may correct or close any break, and shut or release any valve
  for it. A closed break has no pack.
- Reporting a break on a valve, or correcting one onto it, marks the valve as stuck from then, unless it's
  stuck already. Closing the break or moving it doesn't clear the mark, and clearing it gets 409 while any
  open break is on the valve. If older data has such a valve unmarked, the server marks it when it starts.
- A correction keeps any field that it leaves out, and the break's place in the list. An empty `note`
  clears the note, and changing nothing is no error. A malformed value, a null or an unknown field gets
  400, then an unknown break gets 404, and then an unknown asset 409 `unknown_asset`.

### Holds and water
- Several breaks may hold one valve, and a valve that becomes stuck keeps its holds.
- Shutting a valve that the break holds already gets 204, even if the valve has since become stuck, since
  the request may be a repeat whose first reply was lost.
- Releasing a valve that the break doesn't hold is no error. It's in `not_held` whether or not another
  break holds it, and in `open` or `leave_shut` too.
- Shutting or releasing is all or none. Too many ids or a malformed one gets 400, and then an unknown
  break gets 404. Otherwise the first bad id decides the 409, and `field` says which it is:
  `unknown_asset`, `not_a_valve`, or, only when shutting, `stuck_valve`.
- A junction has water if a supply reaches it without passing a valve that's held and isn't stuck, and a
  main has water if its ends do. The outage's `dry` has the mains that have none, but would have some if
  no valve were held.

### Packs
- A pack isn't saved, and each request builds it from the records as they are. If a file is removed
  before the tablet downloads it, the download gets 404, and the tablet should ask for the pack again.
- Only the files' bytes count against the allowance, and not the manifest's.
- A working valve with both ends in the section isn't one to close, but its files are essential, as a
  stuck valve's are.
- Files go in by kind: valve cards, pipe drawings, and then site photos. Within a kind, the broken
  asset's are first, then the boundary valves', and then the rest from the nearest, counted in assets.
  Fallback files go by kind too. A file that doesn't fit is skipped, and smaller ones may follow it,
  including fallback files.
- A valve has a card if a file of kind `valve_card` is linked to it, even one that's omitted.

### Files
- An upload needn't have an `asset`, and a file stays when its last link goes.
- An empty file is refused. A name has 1 to 255 bytes, with no slash or control character.
- Only an upload refuses a query's unknown fields. It gets 400 `unknown_name`, with the first such field
  in `field`, whatever else is wrong with its query.
- Uploading the same bytes again gets 200 and not 201. The new copy, name and kind replace the old, which
  mends a damaged or missing copy, and the new links are added. A download that's under way isn't
  affected. If the kind differs and the upload leaves out one of the file's assets, it gets 409
  `other_kind`, with `field` "kind", unless something else refuses it. So a file with more assets than
  fit in a request's headers has to be unlinked from some first. A revised drawing is another file, so
  upload it and remove the old one.

### Limits
- A request's headers may have 32 KB, a note 2,000 bytes, and a body 64 KiB, or 2 MiB for a batch of
  assets. A larger body gets 413, whatever is in it. Uploads have their own limit.
- The quotas are 4 TiB of files, 2,000,000 files, 100,000 open breaks and 100,000 holds. All crews share
  those of breaks and holds, so when one is full, everyone gets 409 for another until some are closed or
  released. A correction isn't another break, so it still works.
- On a full disk the server starts, and answers the reads of members who are logged in. Changes get
  507, and so may a login. A new admin who can't be saved is left out until a start that has room. It
  refuses to start only if it has to save first: a new store, the tables that an older build didn't
  have, or the mark for a broken valve in older data.
- With 200,000 assets, the outage may take two seconds, and a pack two seconds longer than it would
  without `goes_dry` and `fed_valves`.
- A pack gets 507 if it takes over 1 GiB to build, as one with 6,000,000 links does, counting its
  fallbacks'. Every pack reads the whole network, as the outage does, and 3,000,000 assets with the
  longest names fit in that, but 4,500,000 don't.
- Removing a file gets 422 if it takes over a second, as one with 400,000 links does.
