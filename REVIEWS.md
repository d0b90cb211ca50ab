# Reviews

## 2027-01-09, at 0b40e6a

### Bug
**Uploading a good copy of a damaged file gets 200, but the file still can't be downloaded.** It needs
damage on the server's disk first. No request that I tried causes that.
- Input: save TICKET.md's ring, and report a break on M1. Send `12 turns clockwise` to
  `POST /files?name=v1.txt&kind=valve_card&asset=V1`, and link that file to V2 too. Cut its stored copy in
  `DATA/blobs` to 10 bytes, so that its download gets 503. Send the same upload again, and download it.
- Right answer: the download has the uploaded bytes, and the file keeps both links. The server was just
  sent the right bytes and accepted them, and README.md says that a download has the bytes that were
  uploaded. At the least, the upload should be refused, so that records staff know it did no good.
- What it did: the upload got 200, and the download still got 503, also after a restart. The break's pack
  has the card in `files` as essential, with `is_complete` true. It's the same if the stored copy is
  missing or has changed bytes, though a large changed one breaks off part way instead. Removing the file
  and uploading it again does mend it, but drops its links, so V2 loses its card.

### For the owner to decide
README.md or NOTES.md names each of these gaps. I tried them, and each could hurt a user.
1. **A correction onto a working valve marks it as stuck,** though the ticket says that every asset stays
   as it was (the open question in NOTES.md). X on M1 holds V1, V2 and V6, and `dry` is [M1, M5]. Correct
   another break to V1 by mistake, and straight back. V1 stays stuck, and `dry` is [M5] though V1 is shut
   and M1 has no water. Only records staff can undo that.
2. **A misspelled junction at a tee gives no warning.** Save V6 with the end `c` for `C`. M1's pack then
   closes only V1 and V2, with `is_isolated` true and `loose_ends` empty.
3. **Mains that the records don't join to a supply are never called dry.** Remove TANK, and shut V1, V2 and
   V6. The outage's `dry` and the pack's `goes_dry` are both empty, and nothing says why.
4. **A release says to `open` a valve that nobody had shut.** So a mistyped id, such as V4 for V2, tells
   the crew to open it, even if it's one that's always kept closed. And any crew may release another's holds.
5. **Removing a valve and adding it again loses its stuck mark,** and packs then rely on it.
6. **A removed admin can still get in by an account that they added,** since they chose its password. One
   with the role `records` went on to remove an asset.

### What else was tried, with no bug found
All on the built server.
- 5,000 random requests against a separate model, with kills and restarts. After each, the outage and
  every open break's pack were compared, including its fallbacks' valves.
- Odd corrections, notes, file names, upload queries, allowances and cursors.
- Repeats under an idempotency key, with the same and with other contents, and a repeated release of a
  valve that had been shut again.
- An upload that's cut short, or whose member or asset is removed part way. Nine callers uploading,
  removing and downloading the same bytes at once.
- Replacing an admin, and the old one's token and name afterwards.
- A second server on the same data, and a journal cut short. Both refuse to start, and say why.
- A grid of 228,831 assets with 1,700,000 links. A pack took under 0.1 s, and 24 at once under 0.4 s.
- Paging through long lists, with restarts and removals between pages.

## 2027-01-09, at 4fdb72b
This review looked where the one above didn't. No code has changed between them, so its findings stand.

### Bugs
**1. While the disk is full, the server won't start after a power cut or a failed save.** So no crew can
get a pack or a file until someone frees space. No data is lost.
- Input, as a scene: in `with_ring`, call `set_disk_fault(:full)`, `power_loss()` and `start([])`, and ask
  for the break's pack. It's the same with `kill()` for the power cut, if a request to shut V1 got 507 first.
- Input, on the built server: save the ring, and report a break on M1. Make its syncs fail, with
  `strace -f -e inject=fsync,fdatasync:error=ENOSPC -p PID`, and report another break, which gets 503. Stop
  it by SIGTERM or SIGKILL, and start it with no room to write (`ulimit -f 0`, with SIGXFSZ ignored).
- Right answer: it starts, refuses changes, and gives the pack and its files to crews who are logged in.
  The data is whole and has no valve left to mark. It gave that pack just before it stopped, and a test in
  src/break_routes.tests expects a start on a full disk, though only after a plain kill. This isn't the
  library's way of starting: the build at 08323cb starts after the same steps, and sends the pack and a card.
- What it did: it exited with 1 at each start, saying "it's read-only until the copy at startup has been
  made". Once there was room, it started with its data intact.

**2. `GET /members` ignores `limit` and `from`.** This one is small.
- Input: with 11 members, `GET /members?limit=2`.
- Right answer: two members and a `next`, since README.md says that a list takes `limit` and `from`, and
  makes no exception. If this list is meant to come whole, README.md should say so.
- What it did: it sent all 11, with no `next`. `limit=abc&from=zz` got 200 too.

### For the owner to decide
README.md or NOTES.md names each of these gaps. I tried them on TICKET.md's ring, and each could hurt a user.
1. **A valve that jams shut is taken to be open.** Shut V6, and `dry` is [M5]. Mark V6 as stuck because it
   won't open again, and `dry` is empty, though M5 still has no water. There's no way to say "stuck shut".
2. **Revising a drawing can lose its links without warning.** Upload one for M1 and M3, upload its revision
   for M1 alone, and remove the first. M3's pack has no drawing, is complete, and has no warning of that.
3. **Uploading the same bytes again changes the file's name and kind for every asset.** If V1's and V2's
   cards both say `12 turns clockwise`, V1's is then called v2.txt. Upload those bytes as M3's site photo,
   and both valves are in `valves_without_card`.
4. **One crew's account can stop every crew from reporting a break or shutting a valve.** It filled both
   quotas in 16 s. Removing the account frees nothing, and each break needs its own release and close.
5. **A repeated shut can get 204 with nothing held.** A crew shuts V6 under an idempotency key, another
   member releases it, and the first crew's tablet repeats its request. The outage's `shut` is empty.
6. **A manifest can be far larger than the allowance, even for one main.** Put 200,000 mains with three
   drawings each behind a valve at K. M5's manifest is 58 MB with an allowance of 1,000 bytes, nearly all
   of it that fallback. With 30 drawings each it's 420 MB. A crew can't ask for the essentials alone.
7. **In older data, an admin can remove a later one** who was added while the clock was set back. The
   later one gets 403 for trying the reverse. I tried this in a scene.

### What else was tried, with no bug found
On the built server, unless it says otherwise.
- Data written by four older builds, from 08323cb on, with its sessions, files and idempotency keys. Going
  back to each of them either works or is refused, and loses nothing.
- 2,000,000 files, and 100,000 breaks with the longest notes and a hold each, with restarts. 200,000 mains
  at one junction, an asset with 30,000 files, and 16 large packs at once with 1 GiB of memory.
- Uploads and other changes that run out of room, by a limit on file size and in a scene with a full disk.
- 25 kills and stops during uploads. Every acknowledged file was kept, with its links, and no stray one was.
- Odd ranges, a download resumed after a restart, and files removed during their downloads. A resumed
  download of a damaged file breaks off, and sends no wrong bytes.
- Uploads that are compressed, partial, chunked or sent as a form, and 4,000 uploaded twice and removed.
- Odd members' names and passwords, an admin's name that a crew has, and README.md's example as written.
- The files' folder missing or reached through a link, and in a scene, reports with the clock set back.

I didn't try a disk that's really full, or the quota of 4 TiB.
