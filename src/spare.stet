// The files on the spare drive.
import io
import ./catalog { Catalog }
import ./contents { BlockSize }
import ./report { Refusal, shown, warn }

// There are two copies, since one bad sector in the only catalog would make all the parity useless.
const catalog_names: List<Text> = ["catalog", "catalog.copy"]
const parity_name = "parity"

// The catalog and the parity give away what's in every file.
const private_mode = 0o600

// The spare's folder, which no other run can change while this is held.
pub type Spare { folder: io.Folder, lock: io.Lock }

fn Spare.locked(take folder: io.Folder, shared: Bool) -> Spare {
  lock = folder.lock(0s, shared) catch io.Error { reason: :busy, .. } {
    fail Refusal { message: "{shown(folder.name)} is in use by another run" }
  }

  Spare { folder, lock }
}

pub fn Spare.open_to_read(path: Path) -> Spare {
  Spare.locked(io.Folder.open_to_read(path), shared: true)
}

pub fn Spare.open_to_edit(path: Path) -> Spare {
  Spare.locked(io.Folder.open_to_edit(path), shared: false)
}

pub fn Spare.create(path: Path, block_size: BlockSize) {
  spare = Spare.locked(io.Folder.open_or_create(path), shared: false)
  for name in catalog_names + [parity_name] {
    if spare.folder.exists(name) {
      fail Refusal { message: "{shown(spare.folder.name_of(name))} already exists" }
    }
  }

  spare.save(Catalog { block_size })
}

pub fn Spare.load(self) -> Catalog {
  var problems = List<Text>()
  for name in catalog_names {
    encoded = @folder.read(name) catch e {
      problems.push(e.unquoted())
      continue
    }

    if Catalog.decode(encoded) is some(saved) {
      for problem in problems { warn("{problem}, so its copy is used") }
      var catalog = saved
      catalog.put_back()
      return catalog
    }

    problems.push("{shown(@folder.name_of(name))} is damaged")
  }

  fail Refusal { message: "the spare has no catalog that can be read: {problems.join("; ")}" }
}

// Returns the paths of the copies that are damaged, missing or unreadable.
pub fn Spare.damaged_catalogs(self) -> List<Text> {
  catalog_names.filter_map(name => {
    is_intact = Catalog.is_intact(@folder.read(name)) catch _ { false }
    if is_intact { none } else { @folder.name_of(name) }
  })
}

pub fn Spare.save(self, catalog: Catalog) {
  encoded = catalog.encode()
  for name in catalog_names { @folder.save(name, encoded, mode: private_mode) }
}

pub fn Spare.sync(self) { @folder.sync() }

pub fn Spare.open_parity(self) -> io.File { @folder.open(parity_name) }

pub fn Spare.open_parity_to_write(self) -> io.File {
  @folder.open_to_write(parity_name, mode: private_mode)
}
