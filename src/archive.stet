// The uploaded files, and the assets that each is linked to.
import json { Json }
import server/attachments
import server/store
import ./network { AssetId }

// The SHA-256 of a file's bytes, in hex. So the same bytes are one file however often they're
// uploaded, and a tablet can check what it downloaded.
pub type FileId = Text where it.size <= 64

pub fn id_of(upload: attachments.File) -> FileId { FileId(upload.sha256) }

pub type FileName = Text where is_file_name(it), "must be 1 to 255 bytes, and not a path"

// A name is for people, and two files may share one. It still mustn't be able to act as a path.
fn is_file_name(name: Str) -> Bool {
  1 <= name.size <= 255
    and name != "."
    and name != ".."
    and not name.char_list().any(char => char is '/' | '\\' or char.is_unsafe_to_print())
}

pub type FileKind = valve_card | pipe_drawing | site_photo
pub FileKind is Json

pub data Document { name: FileName, kind: FileKind, contents: attachments.File }

pub data LinkIndexes { file: store.Index<FileId> }

pub LinkIndexes is store.Indexes<(AssetId, FileId), ()> {
  fn add_keys(edit self, key: (AssetId, FileId), _row: ()) { @file.add(key.1) }
}

pub type Archive {
  pub readonly documents: store.Table<FileId, Document> = store.Table(),
  pub readonly links: store.Table<(AssetId, FileId), (), store.InMemory, LinkIndexes> =
    store.Table(),
}

pub Archive is store.Tables

pub fn Archive.new() -> Archive { Archive {} }

pub spec fn Archive.is_linked(self, asset: AssetId, file: FileId) -> Bool {
  @links.row((asset, file)) is not none
}

// A pack tells files apart by their ids, so the same bytes under two ids would take space twice.
pub spec fn Archive.ids_are_hashes(self) -> Bool {
  every id: FileId {
    if @documents.row(id) is some(document) { document.contents.sha256 == id }
  }
}

pub fn Archive.files_of(self, asset: AssetId) -> List<FileId> {
  claim every file: FileId { result.has(file) == @is_linked(asset, file) }

  @links.all().under(asset).keys().map(key => key.1)
}

// For an id that came from a link.
pub fn Archive.document(self, id: FileId) -> Document {
  @documents.get(id) else panic("a linked file exists")
}

pub fn Archive.assets_of(self, file: FileId) -> List<AssetId> {
  claim every asset: AssetId { result.has(asset) == @is_linked(asset, file) }

  @links.all_with_key(it => it.file, file).keys().map(key => key.0)
}

// If the archive has these bytes already, the file keeps its links, under the new name and kind.
// The upload takes the place of the stored copy, which may be damaged, and the store frees that.
// Returns none if that would change the file's kind for an asset that isn't one of `assets`.
pub fn Archive.save(
  edit self,
  name: FileName,
  kind: FileKind,
  upload: attachments.File,
  assets: [AssetId],
) -> FileId? {
  // An asset that isn't named keeps each of its files, as the kind that it was.
  claim every asset: AssetId {
    every file: FileId {
      if not assets.has(asset)
          and (old self).is_linked(asset, file)
          and (old @documents).row(file) is some(was) {
        @is_linked(asset, file) and @documents.row(file)?.kind == was.kind
      }
    }
  }

  // Nothing else is refused, and a refusal changes nothing.
  claim if result is none {
    identical(self, old self)
      and @documents.row(id_of(upload))?.kind != kind
      and any asset: AssetId { @is_linked(asset, id_of(upload)) and not assets.has(asset) }
  }

  claim if result is some(saved) {
    @documents.row(saved) == some(Document { name, kind, contents: upload })
      and every asset in assets { @is_linked(asset, saved) }
  }

  id = id_of(upload)
  if @documents.get(id) is some(stored) and stored.kind != kind {
    named = Set.of(assets)
    if not @assets_of(id).all(asset => named.has(asset)) { return none }
  }

  @documents.put(id, Document { name, kind, contents: upload })
  for asset in assets { @link(asset, id) }
  id
}

pub fn Archive.link(edit self, asset: AssetId, file: FileId) { @links.put((asset, file), ()) }

pub fn Archive.unlink(edit self, asset: AssetId, file: FileId) { @links.remove((asset, file)) }

pub fn Archive.unlink_asset(edit self, asset: AssetId) { _ = @links.remove_range(:under(asset)) }

pub fn Archive.remove(edit self, file: FileId) {
  claim @documents.differs_only_at(old @documents, file) and @documents.row(file) is none
  claim every asset: AssetId {
    every other: FileId {
      @is_linked(asset, other) == ((old self).is_linked(asset, other) and other != file)
    }
  }

  claim @links.count_by(it => it.file, file) == 0  // This is how `State.rules` asks.

  assets = @assets_of(file)
  for at, asset in assets {
    invariant identical(@documents, old @documents)
    invariant every key: (AssetId, FileId) {
      @links.row(key)
        == if key.1 == file and assets[..at].has(key.0) { none } else { (old @links).row(key) }
    }

    @unlink(asset, file)
  }

  @documents.remove(file)
}
