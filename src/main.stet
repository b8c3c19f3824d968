// The command line. A run exits with 0 if all is well, with 1 if it finished but named something
// that's lost, damaged or not yet protected, and with 2 if it stopped.
import cli
import io
import ./drives
import ./rebuild
import ./report { Refusal, warn }
import ./scan { Depth }
import ./spare { Spare }
import ./spread
import ./status
import ./update

// Keeps parity for several drives on one spare, and rebuilds any one of them from the others.
type Command =
  | init(spare: cli.File, Init)  // set up a folder on the spare drive
  | add(spare: cli.File, name: DriveName, folder: cli.File)  // add a drive to protect
  | update(spare: cli.File, Update)  // bring the parity up to date
  | status(spare: cli.File)  // list what has changed since the last update
  | check(spare: cli.File)  // like status, but read everything, to find damage
  | rebuild(spare: cli.File, name: Text, Rebuild)  // rebuild a drive in a new folder
  | spread(spare: cli.File, name: Text, Spread)  // rebuild a drive across several folders
  | relocate(spare: cli.File, name: Text, folder: cli.File)  // say where a drive is now

type DriveName = Text where not it.is_empty() and not it.contains("/"), "can't be blank or have a /"

data Init {
  block_kib: BlockKib = 256,  // the size of a block, in KiB
}

type BlockKib = Int where 4 <= it <= 65_536 and it % 4 == 0, "must be a multiple of 4, up to 65536"

data Update {
  // accept that this drive is empty or nearly so, and stop protecting what it had
  allow_empty: List<Text>,
  batch: update.Batch?,  // save progress every N blocks, which need room on the spare meanwhile
  repair: Bool,  // read all the parity, and rewrite any that is damaged
  retire: Text?,  // take this drive off the spare, if all its files have copies on the others
}

data Rebuild {
  into: cli.File,    // a folder that's new or empty, unless a rebuild is resumed there
  only: List<Text>,  // rebuild just this file or folder, given by its path within the drive
  resume: Bool,      // carry on with an unfinished rebuild in that folder, and keep its files
}

data Spread {
  into: Folders,  // a folder that's new or empty
  // how much the folder in that position may get, such as 500M, or else 95% of what's free
  room: List<Text>,
  plan: Bool,  // only print what would go where
}

type Folders = List<cli.File> where it.size > 0, "is needed"

Command is cli.Cli
Init is cli.Cli
Rebuild is cli.Cli { into as "--into FOLDER", only as "--only PATH" }
Spread is cli.Cli { into as "--into FOLDER", room as "--room SIZE" }

Update is cli.Cli {
  allow_empty as "--allow-empty NAME", retire as "--retire NAME"
}

// A new command can't write anything until it's listed here, and it needs claims of its own.
claim never uses files except [
  files.read,
  Spare.create,
  Spare.open_to_read,
  drives.add,
  drives.relocate,
  update.run,
  rebuild.run,
  spread.run,
]

// Returns whether all is well.
fn run(command: Command) -> Bool {
  match command {
    :init(spare, options) => Spare.create(spare.path(), options.block_kib * 1024)
    :add(spare, name, folder) => drives.add(spare.path(), name, folder.path())
    :relocate(spare, name, folder) => drives.relocate(spare.path(), name, folder.path())
    :status(spare) => return status.run(spare.path(), :quick)
    :check(spare) => return status.run(spare.path(), :thorough)
    :update(spare, options) => {
      depth: Depth = if options.repair { :thorough } else { :quick }
      return update.run(spare.path(), options.batch, options.allow_empty, depth, options.retire)
    }
    :rebuild(spare, name, options) =>
      return rebuild.run(spare.path(), name, options.into.path(), options.only, options.resume)
    :spread(spare, name, options) =>
      return spread.run(spare.path(), name, options.into, options.room, options.plan)
  }

  true
}

fn main() -> u8 {
  // It only exits with 0 if an update, a rebuild or a spread has said that all is well.
  claim if result == 0 { update.run never returned false and update.run never failed }
  claim if result == 0 {
    rebuild.run never returned false and rebuild.run never failed
  }

  claim if result == 0 { spread.run never returned false and spread.run never failed }

  command = cli.read<Command>("spare-drive", reject_repeats: true) catch e { return cli.report(e) }
  is_well = run(command) catch e {
    match e {
      Refusal(refusal) => warn(refusal.message)
      io.Error(error) => warn(error.unquoted())
    }

    return 2
  }

  if is_well { 0 } else { 1 }
}
