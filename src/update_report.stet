// Words what an update has found and done.
import ./catalog { Catalog }
import ./changes
import ./report { shown }
import ./scan { Scan }
import ./stripes { Member }
import ./trees { Drive }

// Returns a line for each drive, including one that's being retired.
pub fn summary_of(recorded: Catalog, scans: [Scan]) -> List<Text> {
  var lines = List<Text>()
  for number, found in scans {
    drive = recorded.drives[number]
    differences = changes.between(drive.tree, found.tree, moves_anything: found.was_in_use)
    lines.push("{shown(drive.name)}: {changes.summary(differences)}")
  }

  if recorded.retiring is some(retiring) {
    lines.insert(retiring.number, "{shown(retiring.drive.name)}: retired")
  }

  lines
}

pub spec fn has_no_damage(all: [Drive]) -> Bool {
  every drive in all {
    every entry in drive.tree.entries { not entry.is_damaged() }
  }
}

// `failed` has each drive's files that didn't read as recorded, and `kept` counts the blocks of
// damaged parity that they need.
pub fn problems_of(catalog: Catalog, failed: [Set<Text>], kept: Size) -> List<Text> {
  claim if result.is_empty() {
    (every paths in failed { paths.is_empty() }) and has_no_damage(catalog.drives) and kept == 0
  }

  var damaged = Set<Text>(), unprotected = List<Text>()
  for number, paths in failed {
    spec had = damaged.size
    for path in paths {
      invariant damaged.size >= had
        and (damaged.size > 0 or every other in paths { _rest.has(other) })

      damaged.add(catalog.drives[number].title_of(path))
    }
  }

  protected = stripes.protected(catalog.stripes, catalog.drives)
  for number, drive in catalog.drives {
    invariant damaged.size > 0
      or ((every paths in failed { paths.is_empty() }) and has_no_damage(catalog.drives[..number]))

    for at, entry in drive.tree.entries {
      invariant damaged.size > 0 or every seen in drive.tree.entries[..at] { not seen.is_damaged() }

      name = drive.title_of(entry.path)
      if entry.is_damaged() { damaged.add(name) }
      if not entry.blocks().all(block => protected.has(Member { drive: number, block })) {
        unprotected.push(name)
      }
    }
  }

  var lines =
    damaged.keys().map(name => "damaged: {name}") + unprotected.map(name => "unprotected: {name}")
  if kept > 0 {
    lines.push(
      "{kept.with_noun("block", "blocks")} of damaged parity kept, until those files are rebuilt"
    )
  }

  lines
}
