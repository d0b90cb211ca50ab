# Notes

## Open questions about the spec
- **Is a pack one download?** It's taken to be a manifest, with a download for each file. A tablet
  that loses its signal then keeps the files it has, and those are the ones that matter most.
- **Does the manifest count against the allowance?** No: only the files' bytes do.
- **If an essential file doesn't fit, may fallback files use the room that's left?** Yes. That room
  is too small for any essential file that was left out, so it would otherwise be wasted.
- **Is a pack incomplete if only fallback files are left out?** No. They're still named, and each
  fallback says whether its own files are all there.
- **What if no valve stands between the break and a supply?** The pack is built, and says that its
  valves don't isolate the break.
- **Who may use the service?** A water network's plans are sensitive, so nobody can sign up. An admin
  adds crews and records staff.

## Rules that must always hold
1. Closing the valves that a pack names leaves no open path out of the broken section.
2. A stuck valve never ends the trace, so a crew is never told to rely on one. Nor does a valve that
   has an open break.
3. Every file for the section and its boundary valves is in the pack, or the pack is marked
   incomplete and names what's missing.
4. A pack never holds more than the tablet's allowance.
5. A fallback file never takes the room of an essential one.
6. A file takes space only once, however many assets it's linked to.
7. Only records staff change the network and its files, and strangers see none of it.

## Other rules
- Ids and junction names are 1 to 64 letters, digits, `-` or `_`, and case matters. The service can't
  tell a misspelled junction from a dead end.
- An asset's kind can't change, and one with an open break can't be removed. Both get 409.
- Saving a valve again doesn't clear its stuck mark, but removing it does.
- A break may be on any asset. Reporting one on a valve marks it as stuck, and closing the break
  doesn't clear that. Clearing the mark gets 409 until every break on the valve is closed.
  If older data has such a valve unmarked, the server marks it when it starts.
- A working valve with both ends in the section isn't one to close, but its files are essential, as a
  stuck valve's are.
- Files go in by kind: valve cards, pipe drawings, and then site photos. Within a kind, the broken
  asset's are first, then the boundary valves', and then the rest from the nearest, counted in assets.
  Fallback files go by kind too. A file that doesn't fit is skipped, and smaller ones may follow it.
- An asset with no files doesn't make a pack incomplete. The manifest shows its `files` as empty.
- A pack isn't saved, and each request builds it from the records as they are. If a file is removed
  before the tablet downloads it, the download gets 404, and the tablet should ask for the pack again.
- Uploading the same bytes again gets 200 and not 201. It keeps one copy, under the new name and kind,
  and adds the new links to the old. To revise a drawing, upload the new one and remove the old.
- An empty file is refused, and so is a name with a slash or a control character.
- A file stays when its last link goes.
- The quotas are 4 TiB of files, 2,000,000 files and 100,000 open breaks. A note is up to 2,000 bytes.
- Admins come only from the server's settings, and can't be removed. A member who forgets their
  password is removed and added again.
