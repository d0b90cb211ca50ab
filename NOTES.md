# Notes

## Open questions about the spec
- **Is a pack one download?** It's taken to be a manifest, with a download for each file. A tablet
  that loses its signal then keeps the files it has, and those are the ones that matter most.
- **Does the manifest count against the allowance?** No: only the files' bytes do.
- **If an essential file doesn't fit, may fallback files use the room that's left?** Yes. That room
  is too small for any essential file that was left out, so it would otherwise be wasted.
- **Is a pack incomplete if only fallback files are left out?** No. They're still named, and each
  fallback says whether its own files are all there.
- **What if no valve stands between the break and a supply?** The pack is built, and says that its
  valves don't isolate the break.
- **Who may use the service?** A water network's plans are sensitive, so nobody can sign up. An admin
  adds crews and records staff.

## Rules that must always hold
1. Closing the valves that a pack names leaves no open path out of the broken section.
2. A stuck valve never ends the trace, so a crew is never told to rely on one.
3. Every file for the section and its boundary valves is in the pack, or the pack is marked
   incomplete and names what's missing.
4. A pack never holds more than the tablet's allowance.
5. A fallback file never takes the room of an essential one.
6. A file takes space only once, however many assets it's linked to.
7. Only records staff change the network and its files, and strangers see none of it.
