# Reviews

## 2027-01-09, at 0b40e6a

### Bug
**Uploading a good copy of a damaged file gets 200, but the file still can't be downloaded.** It needs
damage on the server's disk first. No request that I tried causes that.
- Input: save TICKET.md's ring, and report a break on M1. Send `12 turns clockwise` to
  `POST /files?name=v1.txt&kind=valve_card&asset=V1`, and link that file to V2 too. Cut its stored copy in
  `DATA/blobs` to 10 bytes, so that its download gets 503. Send the same upload again, and download it.
- Right answer: the download has the uploaded bytes, and the file keeps both links. The server was just
  sent the right bytes and accepted them, and README.md says that a download has the bytes that were
  uploaded. At the least, the upload should be refused, so that records staff know it did no good.
- What it did: the upload got 200, and the download still got 503, also after a restart. The break's pack
  has the card in `files` as essential, with `is_complete` true. It's the same if the stored copy is
  missing or has changed bytes, though a large changed one breaks off part way instead. Removing the file
  and uploading it again does mend it, but drops its links, so V2 loses its card.

### For the owner to decide
README.md or NOTES.md names each of these gaps. I tried them, and each could hurt a user.
1. **A correction onto a working valve marks it as stuck,** though the ticket says that every asset stays
   as it was (the open question in NOTES.md). X on M1 holds V1, V2 and V6, and `dry` is [M1, M5]. Correct
   another break to V1 by mistake, and straight back. V1 stays stuck, and `dry` is [M5] though V1 is shut
   and M1 has no water. Only records staff can undo that.
2. **A misspelled junction at a tee gives no warning.** Save V6 with the end `c` for `C`. M1's pack then
   closes only V1 and V2, with `is_isolated` true and `loose_ends` empty.
3. **Mains that the records don't join to a supply are never called dry.** Remove TANK, and shut V1, V2 and
   V6. The outage's `dry` and the pack's `goes_dry` are both empty, and nothing says why.
4. **A release says to `open` a valve that nobody had shut.** So a mistyped id, such as V4 for V2, tells
   the crew to open it, even if it's one that's always kept closed. And any crew may release another's holds.
5. **Removing a valve and adding it again loses its stuck mark,** and packs then rely on it.
6. **A removed admin can still get in by an account that they added,** since they chose its password. One
   with the role `records` went on to remove an asset.

### What else was tried, with no bug found
All on the built server.
- 5,000 random requests against a separate model, with kills and restarts. After each, the outage and
  every open break's pack were compared, including its fallbacks' valves.
- Odd corrections, notes, file names, upload queries, allowances and cursors.
- Repeats under an idempotency key, with the same and with other contents, and a repeated release of a
  valve that had been shut again.
- An upload that's cut short, or whose member or asset is removed part way. Nine callers uploading,
  removing and downloading the same bytes at once.
- Replacing an admin, and the old one's token and name afterwards.
- A second server on the same data, and a journal cut short. Both refuse to start, and say why.
- A grid of 228,831 assets with 1,700,000 links. A pack took under 0.1 s, and 24 at once under 0.4 s.
- Paging through long lists, with restarts and removals between pages.
