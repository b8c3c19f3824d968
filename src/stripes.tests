import system { FileTime }
import ./contents { Contents }
import ./trees { Entry, File, Tree }

// There are few different blocks, so that drives often have some in common.
type Content = u8 where it < 8
type Layout = [List<Content>; 3]

// Makes a drive with a file of one block for each number.
fn drive_with(numbers: [Content], prefix: Str) -> Drive {
  time = FileTime.from_seconds(0)
  var entries = List<Entry>()
  for index, number in numbers {
    contents = Contents { size: 1, checksum: [number; 32], blocks: [Block.of([number])] }
    file = File { contents, inode: index, changed: time, standing: :settled }
    entries.push(Entry {
      path: "{prefix}{index}",
      kind: :file(file),
      mode: 0,
      user: 0,
      group: 0,
      modified: time,
    })
  }

  Drive { name: "drive", folder: "/drive", tree: Tree { entries } }
}

fn drives_with(layout: Layout, prefix: Str = "") -> List<Drive> {
  layout.map(numbers => drive_with(numbers, prefix))
}

fn carry_out(edit stripes: List<Stripe?>, drives: [Drive]) {
  for job in plan(stripes, drives) {
    if job.replaces is some(slot) { stripes[slot] = none }
    if job.members.size > 0 {
      stripes.push(Stripe { members: job.members, parity: Block.of([]) })
    }
  }
}

test "each block ends up in one stripe, with no other of its drive's" (history: List<Layout>) {
  var stripes = List<Stripe?>(), most_blocks = 0
  for layout in history {
    carry_out(edit stripes, drives_with(layout))
    live = stripes.filter_map(stripe => copy stripe)
    for drive, numbers in layout {
      different = Set.of(numbers)
      most_blocks = max(most_blocks, different.size)
      own = live.map(stripe => stripe.members.filter(member => member.drive == drive))

      expect own.all(members => members.size <= 1)
      expect own.sum(members => members.size) == different.size
      expect different.all(number => own.has([Member { drive, block: Block.of([number]) }]))
    }

    // The spare needs no more stripes than the fullest drive has ever had blocks.
    expect live.size <= most_blocks
  }
}

test "renaming, reordering and copying files leaves nothing to write" (layout: Layout) {
  var stripes = List<Stripe?>(), shuffled = copy layout
  carry_out(edit stripes, drives_with(layout))
  for edit numbers in shuffled { numbers = numbers.reversed() + numbers }

  expect plan(stripes, drives_with(shuffled, "renamed")) == []
}

test "changing one block rewrites one stripe" {
  var stripes = List<Stripe?>()
  carry_out(edit stripes, drives_with([[1, 2, 3], [4, 5, 6], []]))
  carry_out(edit stripes, drives_with([[2, 3], [4, 5, 6], []]))

  expect plan(stripes, drives_with([[2, 7], [4, 5, 6], []])).size == 1
}
