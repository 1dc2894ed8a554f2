// These tests run the real main on a simulated machine.
import file_details
import io
import random
import system
import server/scenarios {
  CommandResult, check_all_or_nothing, main_host, read_file_bytes, run_command, write_file,
  set_disk_fault, start_command,
}
import ./blocks { Block }
import ./header
import ./sketch { add_stale, cell, heap_of, smash_foot, smash_head }

fn with_tool(scene: fn()) { scenarios.run(main, autostart: false, scene) }

fn contents(path: Str) -> List<u8> { read_file_bytes(path) else panic("the file is missing") }

fn refusal(exit_code: u8, message: Str) -> CommandResult {
  CommandResult { exit_code, stderr: "heapex: {message}\n" }
}

test "help goes to standard output, and a bad command line gives 2" with scenarios {
  with_tool(() => {
    stdout = """
      usage: heapex COMMAND
      Examines damaged heap snapshots, and salvages the blocks that can still be trusted.
        examine SNAPSHOT  report what's sound and what's damaged
        sample            make a sample snapshot
        -h, --help

      """
    expect run_command("--help") == CommandResult { stdout }
    expect run_command("") == refusal(2, "a command is needed (see --help)")
  })
}

test "sample writes a heap of the size that's asked for" with scenarios {
  with_tool(() => {
    expect run_command("sample -o a --size 288")
      == CommandResult { stdout: "made 1 block in 288 bytes\n" }
    expect run_command("sample -o b --size 2K").exit_code == 0
    expect contents("a").size == 288 and contents("b").size == 2048
  })
}

test "sample refuses a size that no heap can have" with scenarios {
  with_tool(() => {
    for size in ["272", "1000", "2T", "big"] {
      expect run_command("sample -o a --size {size}")
        == refusal(2, "--size has to be a multiple of 16, from 288 to 1T")
    }

    expect read_file_bytes("a") is none
  })
}

test "sample says what damage it did, and refuses what it can't do" with scenarios {
  with_tool(() => {
    expect run_command("sample -o a --size 288 -d bit-flip -d overrun --times 2").stdout.lines()
      == [
        "made 1 block in 288 bytes",
        "bit-flip at 0x00000100",
        "bit-flip at 0x00000100",
        "overrun at 0x00000100",
        "overrun at 0x00000100",
      ]
    expect run_command("examine a").exit_code == 1
    expect run_command("sample -o a --size 288 -d still-listed")
      == refusal(2, "still-listed needs a free block: try a larger --size")
  })
}

test "a file that can't be written gives 3" with scenarios {
  with_tool(() => {
    expect run_command("sample -o nowhere/a --size 1K").exit_code == 3
  })
}

test "the whole report on an undamaged heap" with scenarios {
  with_tool(() => {
    write_file("a", heap_of("uf-ux"))
    stdout = """
      forward walk: 4 blocks, all the way
      backward walk: 4 blocks, all the way

                     spans           bytes
      header             1             256
      used               2             128
      free               1             128
      fenced             1              64
      doubtful           0               0
      total              5             576

      no findings

      """
    expect run_command("examine a") == CommandResult { stdout }
  })
}

test "the whole report on a damaged heap, with its map" with scenarios {
  with_tool(() => {
    var heap = heap_of("fu-u")
    smash_head(edit heap, 1)
    write_file("a", heap)
    stdout = """
      forward walk: 1 block, then stopped at 0x00000140
      backward walk: 1 block, then stopped at 0x000001c0

                     spans           bytes
      header             1             256
      used               1              64
      free               1              64
      fenced             0               0
      doubtful           1             128
      total              4             512

      0x00000000..0x00000100  header
      0x00000100..0x00000140  free
      0x00000140..0x000001c0  doubtful
      0x000001c0..0x00000200  used

      0x00000140..0x000001c0  the head at 0x00000140 is written over, but not its foot
          likely culprit: a write before the start of the block at 0x00000140 (128 bytes)

      1 finding

      """
    expect run_command("examine a --map") == CommandResult { exit_code: 1, stdout }
  })
}

test "the report says where a list goes through the middle of a block" with scenarios {
  with_tool(() => {
    var heap = heap_of("fufuf")
    add_stale(edit heap, 1, "u-")
    write_file("a", heap)
    findings = """
      0x00000140..0x000001c0  a free list goes through 0x00000180, where no block belongs on it
          likely culprit: a merge or a split that left a block on its old list

      1 finding

      """
    expect run_command("examine a").stdout.ends_with(findings)
  })
}

// The roots are lost, and so is all between the first block and the last but for a stale chain.
fn heap_with_stale_chain(last_start: Size, size: Size) -> List<u8> {
  var heap = List.filled(size, u8('.')), writer = header.Writer.new()
  for block in [
    Block { start: 0x100, end: 0x160, state: :used },
    Block { start: 0x220, end: 0x420, state: :free },
    Block { start: 0x420, end: 0x460, state: :used },
    Block { start: 0x460, end: 0x680, state: :free },
    Block { start: last_start, end: size, state: :used },
  ] {
    block.write_tags(edit heap)
    if block.state is :free { writer.add_free(edit heap, block) }
  }

  writer.finish(edit heap)
  heap[16..256].fill('.')
  heap
}

// This is the real block that the stale chain lies in.
const host = Block { start: 0x1b0, end: 0x6e0, state: :used }

test "a used head in a doubtful span keeps its block's data off the free lists" with scenarios {
  with_tool(() => {
    var heap = heap_with_stale_chain(0x6e0, 0x750)
    heap.store_le64(host.start, host.tag())
    write_file("a", heap)
    stdout = """
      forward walk: 1 block, then stopped at 0x00000160
      backward walk: 1 block, then stopped at 0x000006e0

                     spans           bytes
      header             1             256
      used               3             272
      free               0               0
      fenced             0               0
      doubtful           4           1,344
      total              8           1,872

      0x00000000..0x00000100  header
      0x00000100..0x00000160  used
      0x00000160..0x00000220  doubtful
      0x00000220..0x00000420  doubtful
      0x00000420..0x00000460  used
      0x00000460..0x00000680  doubtful
      0x00000680..0x000006e0  doubtful
      0x000006e0..0x00000750  used

      0x00000010..0x00000100  the header has a wrong link for 15 free lists
          likely culprit: a stray write
      0x00000160..0x00000220  the tag at 0x00000160 is written over
          likely culprit: a stray write
      0x00000220..0x00000420  the tags say free, but a tag in a doubtful span says used
          likely culprit: stale tags near other damage
      0x00000460..0x00000680  the tags say free, but a tag in a doubtful span says used
          likely culprit: stale tags near other damage
      0x00000680..0x000006e0  the tag at 0x00000680 is written over
          likely culprit: a stray write

      5 findings

      """
    expect run_command("examine a --map --repair b") == CommandResult { exit_code: 1, stdout }

    on_the_copy = """
      forward walk: 7 blocks, all the way
      backward walk: 7 blocks, all the way

                     spans           bytes
      header             1             256
      used               3             272
      free               0               0
      fenced             4           1,344
      doubtful           0               0
      total              8           1,872

      0x00000000..0x00000100  header
      0x00000100..0x00000160  used
      0x00000160..0x00000220  fenced
      0x00000220..0x00000420  fenced
      0x00000420..0x00000460  used
      0x00000460..0x00000680  fenced
      0x00000680..0x000006e0  fenced
      0x000006e0..0x00000750  used

      no findings

      """
    expect run_command("examine b --map") == CommandResult { stdout: on_the_copy }
  })
}

test "a used foot in a doubtful span keeps its block's data off the free lists" with scenarios {
  with_tool(() => {
    var heap = heap_with_stale_chain(0x700, 0x800)
    heap.store_le64(host.foot(), host.tag())
    write_file("a", heap)
    stdout = """
      forward walk: 1 block, then stopped at 0x00000160
      backward walk: 1 block, then stopped at 0x00000700

                     spans           bytes
      header             1             256
      used               3             416
      free               0               0
      fenced             0               0
      doubtful           4           1,376
      total              8           2,048

      0x00000000..0x00000100  header
      0x00000100..0x00000160  used
      0x00000160..0x00000220  doubtful
      0x00000220..0x00000420  doubtful
      0x00000420..0x00000460  used
      0x00000460..0x00000680  doubtful
      0x00000680..0x00000700  doubtful
      0x00000700..0x00000800  used

      0x00000010..0x00000100  the header has a wrong link for 15 free lists
          likely culprit: a stray write
      0x00000160..0x00000220  the tag at 0x00000160 is written over
          likely culprit: a stray write
      0x00000220..0x00000420  the tags say free, but a tag in a doubtful span says used
          likely culprit: stale tags near other damage
      0x00000460..0x00000680  the tags say free, but a tag in a doubtful span says used
          likely culprit: stale tags near other damage
      0x00000680..0x00000700  the tag at 0x00000680 is written over
          likely culprit: a stray write

      5 findings

      """
    expect run_command("examine a --map") == CommandResult { exit_code: 1, stdout }
  })
}

test "a free or fenced head in a doubtful span costs no free space" with scenarios {
  tag = Block { ..host, state: each(:free, :fenced) }.tag()
  with_tool(() => {
    var heap = heap_with_stale_chain(0x6e0, 0x750)
    heap.store_le64(host.start, tag)
    write_file("a", heap)
    stdout = """
      forward walk: 1 block, then stopped at 0x00000160
      backward walk: 1 block, then stopped at 0x000006e0

                     spans           bytes
      header             1             256
      used               3             272
      free               2           1,056
      fenced             0               0
      doubtful           2             288
      total              8           1,872

      0x00000000..0x00000100  header
      0x00000100..0x00000160  used
      0x00000160..0x00000220  doubtful
      0x00000220..0x00000420  free
      0x00000420..0x00000460  used
      0x00000460..0x00000680  free
      0x00000680..0x000006e0  doubtful
      0x000006e0..0x00000750  used

      0x00000010..0x00000100  the header has a wrong link for 15 free lists
          likely culprit: a stray write
      0x00000160..0x00000220  the tag at 0x00000160 is written over
          likely culprit: a stray write
      0x00000680..0x000006e0  the tag at 0x00000680 is written over
          likely culprit: a stray write

      3 findings

      """
    expect run_command("examine a --map") == CommandResult { exit_code: 1, stdout }
  })
}

test "--min-chain sets how long a chain has to be" with scenarios {
  with_tool(() => {
    var heap = heap_of("uuu")
    for number in [0, 2] { smash_head(edit heap, number) }
    write_file("a", heap)
    expect run_command("examine a").stdout.ends_with("\n1 finding\n")
    expect run_command("examine a --min-chain 1").stdout.ends_with("\n2 findings\n")
    expect run_command("examine a --min-chain 0").exit_code == 2
  })
}

test "examine gives 2 for a file that's missing or isn't a heap" with scenarios {
  with_tool(() => {
    expect run_command("examine a") == refusal(2, "\"a\": no such file or folder")
    write_file("a", "hello")
    expect run_command("examine b --repair a") == refusal(2, "\"b\": no such file or folder")
    expect run_command("examine a")
      == refusal(2, "this isn't a heap snapshot: it's shorter than a heap's header")
  })
}

test "--repair writes a copy that examines clean, and leaves the snapshot alone" with scenarios {
  with_tool(() => {
    var heap = heap_of("fu-u")
    smash_head(edit heap, 1)
    write_file("a", heap)
    expect run_command("examine a --repair b") == run_command("examine a")
    expect contents("a") == heap and contents("b") == heap_of("fx-u")
    expect run_command("examine b --repair c").exit_code == 0
    expect contents("c") == contents("b")
  })
}

test "--repair won't replace the snapshot" with scenarios {
  with_tool(() => {
    var heap = heap_of("uu")
    smash_head(edit heap, 1)
    write_file("a", heap)
    expect run_command("examine a --repair ./a")
      == refusal(2, "the repaired copy can't replace the snapshot")
    expect contents("a") == heap
  })
}

fn mode_of(path: Path) -> Int? {
  main_host()
    .run_function(() => (file_details.metadata(path, follow: true) catch e { panic("{e}") })?.mode)
}

test "only its owner can read the copy, whether it's new or replaces a file" with scenarios {
  with_tool(() => {
    write_file("a", heap_of("fu"))
    write_file("old", "text")
    expect mode_of("old") == 0o644
    for name in ["new", "old"] { expect run_command("examine a -r {name}").exit_code == 0 }
    expect [mode_of("new"), mode_of("old"), mode_of("a")] == [0o600, 0o600, 0o644]
  })
}

test "a sample has the usual mode" with scenarios {
  with_tool(() => {
    expect run_command("sample -o a --size 1K").exit_code == 0
    expect mode_of("a") == 0o644
  })
}

test "whatever fails, the copy is whole or isn't there" with scenarios {
  with_tool(() => {
    write_file("a", heap_of("fu-u"))
    check_all_or_nothing("examine a --repair b")
  })
}

test "the README's example" with scenarios {
  with_tool(() => {
    expect run_command("sample -o crash.heap -d overrun -d write-after-free -d bit-flip").stdout
      .ends_with("overrun at 0x000086b0\nwrite-after-free at 0x0000abb0\nbit-flip at 0x000064f0\n")
    findings = """
      0x000064f0..0x00006520  two tags agree but for bit 4 of the byte at 0x000064f4
          likely culprit: a flipped bit
      0x000086b0..0x000087d0  the foot at 0x00008738 is written over, but not its head
          likely culprit: a write past the end of the block at 0x000086b0 (144 bytes)
      0x0000abb0..0x0000af30  the next link is 0x4f4f4f4f4f4f4f4f, where the tags call for 0x00000050
          likely culprit: a write to this block after it was freed

      3 findings

      """
    expect run_command("examine crash.heap --repair fixed.heap").stdout.ends_with(findings)
    expect run_command("examine fixed.heap").exit_code == 0

    explained = """
      0x000064f0..0x00006520  two tags agree but for bit 4 of the byte at 0x000064f4
          0x000064f0..0x00006520  used, by its foot
          scar 0x000064f4..0x000064f5  "\\x10"
              likely culprit: a flipped bit
      0x000086b0..0x000087d0  the foot at 0x00008738 is written over, but not its head
          0x000086b0..0x00008740  used, by its head
          0x00008740..0x000087d0  used, by its foot
          scar 0x00008738..0x00008748  "OOOOOOOOOOOOOOOO"
              likely culprit: a write past the end of the block at 0x000086b0 (144 bytes), or a write before the start of the block at 0x00008740 (144 bytes)
      0x0000abb0..0x0000af30  the next link is 0x4f4f4f4f4f4f4f4f, where the tags call for 0x00000050
          likely culprit: a write to this block after it was freed
          0x0000abb0..0x0000af30  free, by both tags

      3 findings
      0x00008750 is in 0x00008740..0x000087d0  doubtful (used, by its foot)
      0x0000012c is in 0x00000100..0x00000140  used
      0x00010000 is past the end

      """
    expect run_command("examine crash.heap --explain --at 0x8750 --at 300 --at 65536").stdout
      .ends_with(explained)
  })
}

test "the report words each kind of damage in its own way" with scenarios {
  (kind, words) = each(
    ("half-free", "an update that stopped halfway, to the block at 0x000086b0 (144 bytes)"),
    ("unlisted", "an allocation or a free that stopped halfway"),
    ("still-listed", "an allocation that left the block on its list"),
    ("lost-page", "a page that was lost or wiped"),
    ("header", "a stray write"),
    ("truncate", "a snapshot that was cut short"),
  )
  with_tool(() => {
    expect run_command("sample -o a -d {kind}").exit_code == 0
    expect run_command("examine a").stdout.contains("likely culprit: {words}\n")
  })
}

const five_kinds = "--seed 2 -d overrun -d write-after-free -d bit-flip -d half-free -d lost-page"

test "--explain shows each doubtful span's pieces and scars, from before the repair"
    with scenarios {
  with_tool(() => {
    expect run_command("sample -o crash.heap {five_kinds}").stdout.lines() == [
      "made 216 blocks in 65,536 bytes",
      "overrun at 0x0000e440",
      "write-after-free at 0x000009b0",
      "bit-flip at 0x00001540",
      "half-free at 0x0000cd90",
      "lost-page at 0x00004000",
    ]
    stdout = """
      forward walk: 49 blocks, then stopped at 0x00001540
      backward walk: 52 blocks, then stopped at 0x0000e520

                     spans           bytes
      header             1             256
      used             147          18,128
      free              50           7,856
      fenced             0               0
      doubtful           5          39,296
      total            203          65,536

      0x000009b0..0x00000a00  the next link is 0x4f4f4f4f4f4f4f4f, where the tags call for 0x00000e50
          likely culprit: a write to this block after it was freed
          0x000009b0..0x00000a00  free, by both tags
      0x00001540..0x000015b0  two tags agree but for bit 6 of the byte at 0x000015ad
          0x00001540..0x000015b0  used, by its head
          scar 0x000015ad..0x000015ae  "\\xdd"
              likely culprit: a flipped bit
      0x00003440..0x0000c8f0  the page at 0x00004000 is all zeros
          0x00003440..0x00004290  used, by its head
          0x00004290..0x00004b90  unknown
          0x00004b90..0x0000c8f0  used, by its foot
          scar 0x00004288..0x00004b98  "\\x00\\x00\\x00\\x00\\x00\\x00\\x00\\x00\\x00\\x00\\x00\\x00\\x00\\x00\\x00\\x00\\x00\\x00\\x00\\x00\\x00\\x00\\x00\\x00\\x00\\x00\\x00\\x00\\x00\\x00\\x00\\x00"...
              likely culprit: a page that was lost or wiped
      0x0000cd90..0x0000d0c0  this head and the foot at 0x0000d0b8 are valid, but differ
          likely culprit: an update that stopped halfway, to the block at 0x0000cd90 (816 bytes)
          0x0000cd90..0x0000d0c0  free, by its head
      0x0000e440..0x0000e520  the foot at 0x0000e4a8 is written over, but not its head
          0x0000e440..0x0000e4b0  used, by its head
          0x0000e4b0..0x0000e520  used, by its foot
          scar 0x0000e4a8..0x0000e4b8  "OOOOOOOOOOOOOOOO"
              likely culprit: a write past the end of the block at 0x0000e440 (112 bytes), or a write before the start of the block at 0x0000e4b0 (112 bytes)

      5 findings
      0x0000e450 is in 0x0000e440..0x0000e4b0  doubtful (used, by its head)
      0x0000012c is in 0x00000100..0x00000140  used

      """
    expect run_command("examine crash.heap --explain --repair fixed.heap --at 0xe450 --at 300")
      == CommandResult { exit_code: 1, stdout }

    on_the_copy = """
      forward walk: 202 blocks, all the way
      backward walk: 202 blocks, all the way

                     spans           bytes
      header             1             256
      used             147          18,128
      free              50           7,856
      fenced             5          39,296
      doubtful           0               0
      total            203          65,536

      no findings
      0x0000e450 is in 0x0000e440..0x0000e520  fenced
      0x00000000 is in 0x00000000..0x00000100  header
      0x00010000 is past the end

      """
    expect run_command("examine fixed.heap --explain --at 0xe450 --at 0 --at 65536")
      == CommandResult { stdout: on_the_copy }
  })
}

// Returns a heap of used blocks that end at these offsets, and whose roots are lost.
fn heap_with_ends(ends: [Size]) -> List<u8> {
  var heap = List.filled(ends[ends.size - 1], u8('.')), start: Size = 256
  for end in ends {
    Block { start, end, state: :used }.write_tags(edit heap)
    start = end
  }

  header.Writer.new().finish(edit heap)
  heap[16..256].fill(0)
  heap
}

fn scribble(edit heap: [u8], at: Size, bytes: [u8]) { heap[at..][..bytes.size].copy_from(bytes) }

test "--explain tells apart several writes in one span, and escapes what they wrote"
    with scenarios {
  with_tool(() => {
    var heap =
      heap_with_ends([0x160, 0x490, 0x4b0, 0x4d0, 0x500, 0x710, 0x750, 0x7c0, 0x800, 0x870])
    heap[0x488] = 0
    scribble(edit heap, 0x4c8, "/etc/passwd")
    scribble(edit heap, 0x70c, "underrun-12!")
    scribble(edit heap, 0x7b8, "say \"hi\"\\\u{1b}[2J\n\u{7f}~")
    write_file("row.heap", heap)
    stdout = """
      forward walk: 1 block, then stopped at 0x00000160
      backward walk: 1 block, then stopped at 0x00000800

                     spans           bytes
      header             1             256
      used               2             208
      free               0               0
      fenced             0               0
      doubtful           1           1,696
      total              4           2,160

      0x00000010..0x00000100  the header has a wrong link for 15 free lists
          likely culprit: a stray write
      0x00000160..0x00000800  the foot at 0x00000488 is written over, but not its head
          0x00000160..0x00000490  used, by its head
          0x00000490..0x000004b0  used, by both tags
          0x000004b0..0x000004d0  used, by its head
          0x000004d0..0x00000500  used, by its foot
          0x00000500..0x00000710  used, by its head
          0x00000710..0x00000750  used, by its foot
          0x00000750..0x000007c0  used, by its head
          0x000007c0..0x00000800  used, by its foot
          scar 0x00000488..0x00000489  "\\x00"
              likely culprit: a write past the end of the block at 0x00000160 (816 bytes)
          scar 0x000004c8..0x000004d3  "/etc/passwd"
              likely culprit: a write past the end of the block at 0x000004b0 (32 bytes)
          scar 0x0000070c..0x00000718  "underrun-12!"
              likely culprit: a write before the start of the block at 0x00000710 (64 bytes)
          scar 0x000007b8..0x000007c8  "say \\x22hi\\x22\\x5c\\x1b[2J\\x0a\\x7f~"
              likely culprit: a write past the end of the block at 0x00000750 (112 bytes), or a write before the start of the block at 0x000007c0 (64 bytes)

      2 findings
      0x00000498 is in 0x00000490..0x000004b0  doubtful (used, by both tags)

      """
    expect run_command("examine row.heap --explain --at 0x498")
      == CommandResult { exit_code: 1, stdout }
  })
}

test "a long scar takes in unknown bytes, and is quoted in part" with scenarios {
  with_tool(() => {
    var heap = heap_with_ends([0x160, 0x1b0, 0x520, 0x660, 0x770])
    heap[0x1a8..0x528].fill('Q')
    heap.store_le64(0x548, Block { start: 0x520, end: 0x550, state: :free }.tag())
    write_file("long.heap", heap)
    stdout = """
      forward walk: 1 block, then stopped at 0x00000160
      backward walk: 1 block, then stopped at 0x00000660

                     spans           bytes
      header             1             256
      used               2             368
      free               0               0
      fenced             0               0
      doubtful           1           1,280
      total              4           1,904

      0x00000010..0x00000100  the header has a wrong link for 15 free lists
          likely culprit: a stray write
      0x00000160..0x00000660  the foot at 0x000001a8 is written over, but not its head
          0x00000160..0x000001b0  used, by its head
          0x000001b0..0x00000520  unknown
          0x00000520..0x00000660  used, by its foot
          scar 0x000001a9..0x00000528  "QQQQQQQQQQQQQQQQQQQQQQQQQQQQQQQQ"...
              likely culprit: a write past the end of the block at 0x00000160 (80 bytes), or a write before the start of the block at 0x00000520 (320 bytes)

      2 findings
      0x000001b0 is in 0x000001b0..0x00000520  doubtful (unknown)
      0x00000548 is in 0x00000520..0x00000660  doubtful (used, by its foot)

      """
    expect run_command("examine long.heap --explain --at 0x1b0 --at 0x548")
      == CommandResult { exit_code: 1, stdout }
  })
}

fn cut_heap() -> List<u8> {
  var heap = heap_with_ends([0x160, 0x490, 0x4b0, 0x530])
  scribble(edit heap, 0x160, "headhead")
  scribble(edit heap, 0x488, "footfootheadhead")
  heap.truncate(0x4b0)
  heap
}

test "a foot just before a cut makes no piece" with scenarios {
  with_tool(() => {
    write_file("cut.heap", cut_heap())
    stdout = """
      forward walk: 1 block, then stopped at 0x00000160
      backward walk: 0 blocks, then stopped at 0x000004b0

                     spans           bytes
      header             1             256
      used               1              96
      free               0               0
      fenced             0               0
      doubtful           1             848
      total              3           1,200

      0x00000000..0x00000100  header
      0x00000100..0x00000160  used
      0x00000160..0x000004b0  doubtful

      0x00000008..0x00000010  the header's size, 1328, isn't the snapshot's
          likely culprit: a snapshot that was cut short or added to, or else a stray write
      0x00000010..0x00000100  the header has a wrong link for 15 free lists
          likely culprit: a stray write
      0x00000160..0x000004b0  the tag at 0x00000160 is written over
          likely culprit: a stray write
          0x00000160..0x000004b0  unknown

      3 findings
      0x000004af is in 0x00000160..0x000004b0  doubtful (unknown)
      0x000004b0 is past the end

      """
    expect run_command("examine cut.heap --explain --map --at 1199 --at 1200")
      == CommandResult { exit_code: 1, stdout }
  })
}

test "--at answers in the order given, and needs no --explain" with scenarios {
  with_tool(() => {
    write_file("cut.heap", cut_heap())
    stdout = """
      forward walk: 1 block, then stopped at 0x00000160
      backward walk: 0 blocks, then stopped at 0x000004b0

                     spans           bytes
      header             1             256
      used               1              96
      free               0               0
      fenced             0               0
      doubtful           1             848
      total              3           1,200

      0x00000008..0x00000010  the header's size, 1328, isn't the snapshot's
          likely culprit: a snapshot that was cut short or added to, or else a stray write
      0x00000010..0x00000100  the header has a wrong link for 15 free lists
          likely culprit: a stray write
      0x00000160..0x000004b0  the tag at 0x00000160 is written over
          likely culprit: a stray write

      3 findings
      0x00000160 is in 0x00000160..0x000004b0  doubtful (unknown)
      0x0000015f is in 0x00000100..0x00000160  used
      0x00000160 is in 0x00000160..0x000004b0  doubtful (unknown)
      0x7fffffffffff is past the end

      """
    expect run_command("examine cut.heap --at 0x160 --at 0x15f --at 0x160 --at 0x7FFFFFFFFFFF")
      == CommandResult { exit_code: 1, stdout }
  })
}

test "--at refuses anything but an offset, and nothing is written" with scenarios {
  with_tool(() => {
    write_file("cut.heap", cut_heap())
    for word in [
      "0x12g", "", "0x", "0X10", "ff", "-1", "-0", "+1", "0x-1", "0x0x1", "1_0", "1.0", "4K",
      "9223372036854775808", "0x8000000000000000",
    ] {
      expect run_command("examine cut.heap --at 1 --at={word} --repair no.heap")
        == refusal(2, "--at must be decimal, or hex after 0x, from 0 to 2^63 - 1 (see --help)")
    }

    expect read_file_bytes("no.heap") is none
  })
}

test "--explain and --at don't change the copy, and --repair doesn't change them" with scenarios {
  with_tool(() => {
    // The fence's tags take the place of both scars, and the copy is longer than the snapshot.
    var heap = copy heap_of("uuuuuu")[..cell(5) + 9]
    smash_head(edit heap, 0)
    smash_foot(edit heap, 1)
    write_file("a", heap)
    command = "examine a --explain --at 256 --at {heap.size}"
    result = run_command("{command} --repair b")
    expect result == run_command(command)

    // The first A of each eight happens to match the tag.
    expect result.stdout.count("\"AAAAAAA\"") == 2
    expect result.exit_code == run_command("examine a --repair c").exit_code
    expect contents("b") == contents("c")
  })
}

const three_kinds = "--seed 5 -d overrun -d underrun -d write-after-free"

test "--report sends the whole report to a file, and none of it to standard output" with scenarios {
  with_tool(() => {
    expect run_command("sample -o crash.heap {three_kinds}").stdout.lines() == [
      "made 398 blocks in 65,536 bytes",
      "overrun at 0x0000e430",
      "underrun at 0x00004d30",
      "write-after-free at 0x00001720",
    ]
    command = "examine crash.heap --explain --map --at 300"
    expect run_command("{command} --report crash.txt") == CommandResult { exit_code: 1 }
    expect contents("crash.txt") == run_command(command).stdout.bytes

    stdout = """
      forward walk: 0 blocks, then stopped at 0x00000100
      backward walk: 0 blocks, then stopped at 0x000031c0

                     spans           bytes
      header             1             256
      used               0               0
      free               0               0
      fenced             0               0
      doubtful           1          12,490
      total              2          12,746

      0x00000000..0x00000008  the header's signature is wrong
          likely culprit: a stray write, unless this isn't a heap at all
      0x00000008..0x00000010  the header's size, 3904937787189387639, isn't the snapshot's
          likely culprit: a snapshot that was cut short or added to, or else a stray write
      0x00000010..0x00000100  the header has a wrong link for 15 free lists
          likely culprit: a stray write
      0x00000100..0x000031ca  the tag at 0x00000100 is written over
          likely culprit: a stray write

      4 findings

      """
    expect run_command("examine crash.txt") == CommandResult { exit_code: 1, stdout }
  })
}

test "the copy stays if the report fails, and a run that fails earlier leaves the old report"
    with scenarios {
  with_tool(() => {
    expect run_command("sample -o crash.heap {three_kinds}").exit_code == 0
    expect run_command("examine crash.heap --report crash.txt") == CommandResult { exit_code: 1 }
    expect run_command("examine crash.heap --repair fixed.heap --report missing/crash.txt")
      == refusal(3, "\"missing/crash.txt\": no such file or folder")
    expect run_command("examine fixed.heap --report crash.txt") == CommandResult {}
    expect run_command("examine nothing.heap --report crash.txt")
      == refusal(2, "\"nothing.heap\": no such file or folder")
    expect run_command("examine crash.heap --repair missing/fixed.heap --report crash.txt")
      == refusal(3, "\"missing/fixed.heap\": no such file or folder")
    write_file("short", "hello")
    for mistake in ["short", "crash.heap --at x", "crash.heap --repair crash.heap"] {
      expect run_command("examine {mistake} --report crash.txt").exit_code == 2
    }

    expect contents("crash.txt") == run_command("examine fixed.heap").stdout.bytes

    stdout = """
      forward walk: 0 blocks, then stopped at 0x00000100
      backward walk: 0 blocks, then stopped at 0x00000150

                     spans           bytes
      header             1             256
      used               0               0
      free               0               0
      fenced             0               0
      doubtful           1              94
      total              2             350

      0x00000000..0x00000008  the header's signature is wrong
          likely culprit: a stray write, unless this isn't a heap at all
      0x00000008..0x00000010  the header's size, 4121673519256592759, isn't the snapshot's
          likely culprit: a snapshot that was cut short or added to, or else a stray write
      0x00000010..0x00000100  the header has a wrong link for 15 free lists
          likely culprit: a stray write
      0x00000100..0x0000015e  the tag at 0x00000100 is written over
          likely culprit: a stray write

      4 findings

      """
    expect run_command("examine crash.txt") == CommandResult { exit_code: 1, stdout }
  })
}

test "--report changes neither the report, the exit code nor the copy" with scenarios {
  harm = each("", five_kinds, "-d truncate")
  options = each("", "--map", "--explain --at 0xe450 --at 70000 --min-chain 1")
  with_tool(() => {
    expect run_command("sample -o a {harm}").exit_code == 0
    printed = run_command("examine a {options} --repair b")
    expect run_command("examine a {options} --repair c --report r")
      == CommandResult { exit_code: printed.exit_code }
    expect contents("r") == printed.stdout.bytes and contents("c") == contents("b")
  })
}

test "only its owner can read the report, whether it's new or replaces a file" with scenarios {
  with_tool(() => {
    write_file("a", heap_of("fu"))
    write_file("old", "text")
    expect mode_of("old") == 0o644
    for name in ["new", "old"] {
      expect run_command("examine a --report {name}").exit_code == 0
    }

    expect [mode_of("new"), mode_of("old")] == [0o600, 0o600]
  })
}

test "whatever fails, the report is whole or its file is as it was" with scenarios {
  name = each("new", "old")
  with_tool(() => {
    write_file("a", heap_of("fu-u"))
    write_file("old", "text")
    check_all_or_nothing("examine a --report {name}")
  })
}

test "--report won't replace the snapshot, and then nothing is written" with scenarios {
  with_tool(() => {
    write_file("a", heap_of("fu"))
    expect run_command("examine a --repair b --report ./a")
      == refusal(2, "./a: the report can't replace the snapshot")
    expect contents("a") == heap_of("fu") and read_file_bytes("b") is none
  })
}

test "--report won't replace the copy, whether that's new or not" with scenarios {
  with_tool(() => {
    write_file("a", heap_of("fu"))
    write_file("old", "text")
    for name in ["new", "old"] {
      expect run_command("examine a --repair {name} --report ./{name}")
        == refusal(3, "./{name}: the report can't replace the repaired copy")
      expect contents(name) == heap_of("fu")
    }
  })
}

// Each of the two broken heads has the foot of an earlier, smaller block that began there too.
fn heap_with_stale_feet() -> List<u8> {
  var heap = heap_with_ends([0x160, 0x1b0, 0x3b0, 0x3d0, 0x430, 0x790, 0x800])
  heap.store_le64(0x188, Block { start: 0x160, end: 0x190, state: :used }.tag())
  heap.store_le64(0x448, Block { start: 0x430, end: 0x450, state: :free }.tag())
  heap[0x164] ^= 1 << 4
  scribble(edit heap, 0x432, "under!")
  heap
}

// Ctrl-C during a save of `fixed` leaves this file.
const leftover = ".fixed.bcd5c37fb60a29b9.saving~"

fn leftover_refusal(name: Str) -> CommandResult {
  refusal(2, "{name} was left by an interrupted save, and may be the snapshot")
}

test "a save that would remove the snapshot is refused, and nothing is saved" with scenarios {
  with_tool(() => {
    write_file(leftover, heap_with_stale_feet())
    for options in [
      "--repair fixed",
      "--report fixed",
      "--repair other --report fixed",
      "--repair fixed --report other",
    ] {
      expect run_command("examine {leftover} {options}") == leftover_refusal(leftover)
      expect contents(leftover) == heap_with_stale_feet()
      expect read_file_bytes("fixed") is none and read_file_bytes("other") is none
    }
  })
}

test "a leftover is cleared by a save of its own name, if it isn't the snapshot" with scenarios {
  option = each("--repair", "--report")
  with_tool(() => {
    for name in [leftover, "a"] { write_file(name, heap_of("fu")) }
    expect run_command("examine {leftover} {option} other").exit_code == 0
    expect contents(leftover) == heap_of("fu")
    expect run_command("examine a {option} fixed").exit_code == 0
    expect read_file_bytes(leftover) is none
  })
}

test "--report won't remove the copy as a leftover" with scenarios {
  with_tool(() => {
    write_file("a", heap_of("fu"))
    expect run_command("examine a --repair {leftover} --report fixed")
      == refusal(3, "fixed: the report can't replace the repaired copy")
    expect contents(leftover) == heap_of("fu")
  })
}

fn on_disk<R>(action: fn() -> R fails io.Error) -> R {
  main_host().run_function(() => action() catch e { panic("{e}") })
}

// Kills this many saves of one file at once, and returns what they left in its folder. That way,
// the tests needn't know how the library names its hidden files.
fn interrupt_saves(folder: Path, name: Str, count: Int) -> List<Text> {
  set_disk_fault(:slow(1h))
  runs = List.filled_by(count, _ => start_command("examine a --repair {folder}/{name}"))
  scenarios.wait(1m)
  for run in runs { run.signal(:kill) }
  set_disk_fault(:ok)
  for run in runs { _ = run.wait_for_exit(2h) }
  on_disk(() => io.list_names(folder))
}

type Route = direct | soft_link | hard_link

// Returns a way to name a file on the command line.
fn reach(path: Path, route: Route, link: Path) -> Text {
  match route {
    :direct => return "{path}"
    :soft_link => on_disk(() => file_details.make_symlink(path, link))
    :hard_link =>
      on_disk(() => file_details.make_hard_link_in(io.Folder.open_to_edit("."), "{path}", "{link}"))
  }

  "{link}"
}

type SaveCount = Int where 1 <= it <= 3

test "no run removes the snapshot, whatever an interrupted save called it" (
  seed: Int,
  saves: SaveCount,
  route: Route,
  is_output_linked: Bool,
) with scenarios {
  var rng = random.new(seed), name = "x"
  size = [rng.below(8), rng.between(218, 226), 251][rng.below(3)]
  while name.size < size {
    name.add(["a", "Z", ".", "-", "é", "É", "€", "😀"][rng.below(8)])
  }

  option = ["--repair", "--report"][rng.below(2)]

  with_tool(() => {
    write_file("a", heap_of("fu"))
    on_disk(() => io.make_folders("out"))
    left = interrupt_saves("out", name, saves)
    expect left.size == saves

    // A save passes over a hidden name that another has in use, as it does one that's a folder.
    hidden = left[rng.below(saves)]
    for other in left.filter(other => other != hidden) {
      on_disk(() => io.remove("out/{other}"))
      if rng.below(4) != 0 { on_disk(() => io.make_folders("out/{other}")) }
    }

    snapshot = reach(system.any_path("out/{hidden}"), route, "snapshot")
    output = reach(
      system.any_path("out/{name}"),
      if is_output_linked { :soft_link } else { :direct },
      "output",
    )
    before = on_disk(() => io.list("out"))
    expect run_command("examine {snapshot} {option} {output}") == leftover_refusal("out/{hidden}")
    expect on_disk(() => io.list("out")) == before
  })
}

test "padding doesn't let the stale blocks in the last one pass for real" with scenarios {
  with_tool(() => {
    var heap = heap_with_ends([0x160, 0x190, 0x700])
    for (start, end) in [(0x210, 0x280), (0x280, 0x2a0), (0x2a0, 0x2f0)] {
      Block { start, end, state: :used }.write_tags(edit heap)
    }

    heap[0x190] ^= 1 << 2
    heap.grow_to(0x800, 0)
    write_file("padded.heap", heap)
    stdout = """
      forward walk: 2 blocks, then stopped at 0x00000190
      backward walk: 0 blocks, then stopped at 0x00000700

                     spans           bytes
      header             1             256
      used               2             144
      free               0               0
      fenced             0               0
      doubtful           2           1,648
      total              5           2,048

      0x00000000..0x00000100  header
      0x00000100..0x00000160  used
      0x00000160..0x00000190  used
      0x00000190..0x00000700  doubtful
      0x00000700..0x00000800  doubtful

      0x00000008..0x00000010  the header's size, 1792, isn't the snapshot's
          likely culprit: a snapshot that was cut short or added to, or else a stray write
      0x00000010..0x00000100  the header has a wrong link for 15 free lists
          likely culprit: a stray write
      0x00000190..0x00000700  two tags agree but for bit 2 of the byte at 0x00000190
          0x00000190..0x00000700  used, by its foot
          scar 0x00000190..0x00000191  "u"
              likely culprit: a flipped bit
      0x00000700..0x00000800  the header says that the heap ends before these bytes
          likely culprit: a snapshot that was added to
          0x00000700..0x00000800  unknown

      4 findings

      """
    expect run_command("examine padded.heap --map --explain --repair fixed.heap")
      == CommandResult { exit_code: 1, stdout }
    expect contents("fixed.heap")[0x198..0x6f8] == heap[0x198..0x6f8]
    expect run_command("examine fixed.heap").exit_code == 0
  })
}

test "an added newline costs no blocks" with scenarios {
  with_tool(() => {
    var heap = heap_with_ends([0x160, 0x190, 0x4c0, 0x620])
    heap[0x160] ^= 1 << 2
    heap.push('\n')
    write_file("newline.heap", heap)
    stdout = """
      forward walk: 1 block, then stopped at 0x00000160
      backward walk: 2 blocks, then stopped at 0x00000190

                     spans           bytes
      header             1             256
      used               3           1,264
      free               0               0
      fenced             0               0
      doubtful           2              49
      total              6           1,569

      0x00000000..0x00000100  header
      0x00000100..0x00000160  used
      0x00000160..0x00000190  doubtful
      0x00000190..0x000004c0  used
      0x000004c0..0x00000620  used
      0x00000620..0x00000621  doubtful

      0x00000008..0x00000010  the header's size, 1568, isn't the snapshot's
          likely culprit: a snapshot that was cut short or added to, or else a stray write
      0x00000010..0x00000100  the header has a wrong link for 15 free lists
          likely culprit: a stray write
      0x00000160..0x00000190  two tags agree but for bit 2 of the byte at 0x00000160
          likely culprit: a flipped bit
      0x00000620..0x00000621  the header says that the heap ends before these bytes
          likely culprit: a snapshot that was added to

      4 findings

      """
    expect run_command("examine newline.heap --map") == CommandResult { exit_code: 1, stdout }
  })
}

test "the heap doesn't end at the header's size if a valid foot lies past it" with scenarios {
  with_tool(() => {
    var heap = heap_with_ends([0x160, 0x190, 0x700, 0x800, 0x870])
    heap.store_le64(header.size_field, 0x700)
    write_file("size.heap", heap)
    stdout = """
      forward walk: 5 blocks, all the way
      backward walk: 5 blocks, all the way

                     spans           bytes
      header             1             256
      used               5           1,904
      free               0               0
      fenced             0               0
      doubtful           0               0
      total              6           2,160

      0x00000000..0x00000100  header
      0x00000100..0x00000160  used
      0x00000160..0x00000190  used
      0x00000190..0x00000700  used
      0x00000700..0x00000800  used
      0x00000800..0x00000870  used

      0x00000008..0x00000010  the header's size, 1792, isn't the snapshot's
          likely culprit: a snapshot that was cut short or added to, or else a stray write
      0x00000010..0x00000100  the header has a wrong link for 15 free lists
          likely culprit: a stray write

      2 findings

      """
    expect run_command("examine size.heap --map") == CommandResult { exit_code: 1, stdout }
  })
}

test "a broken head's finding isn't misled by the foot of an earlier block" with scenarios {
  with_tool(() => {
    write_file(leftover, heap_with_stale_feet())
    stdout = """
      forward walk: 1 block, then stopped at 0x00000160
      backward walk: 1 block, then stopped at 0x00000790

                     spans           bytes
      header             1             256
      used               5             848
      free               0               0
      fenced             0               0
      doubtful           2             944
      total              8           2,048

      0x00000010..0x00000100  the header has a wrong link for 15 free lists
          likely culprit: a stray write
      0x00000160..0x000001b0  two tags agree but for bit 4 of the byte at 0x00000164
          likely culprit: a flipped bit
      0x00000430..0x00000790  the head at 0x00000430 is written over, but not its foot
          likely culprit: a write before the start of the block at 0x00000430 (864 bytes)

      3 findings

      """
    expect run_command("examine {leftover} --repair other")
      == CommandResult { exit_code: 1, stdout }
  })
}

test "a free block whose links were zeroed was written to after it was freed" with scenarios {
  with_tool(() => {
    expect run_command("sample -o a").exit_code == 0
    var heap = contents("a")
    heap[62344..][..16].fill(0)
    write_file("a", heap)
    finding = """
      the next link is 0x00000000, where the tags call for 0x00000010
          likely culprit: a write to this block after it was freed

      1 finding

      """
    expect run_command("examine a").stdout.ends_with(finding)
  })
}

test "a flipped bit is only blamed for a lone wrong link that isn't zero" with scenarios {
  with_tool(() => {
    var heap =
      heap_with_ends([0x600, 0xa40, 0xa60, 0xb60, 0xbc0, 0xf20, 0x1070, 0x1170, 0x1390, 0x1a00])
    var writer = header.Writer.new()
    for (start, end) in [(0xa40, 0xa60), (0xb60, 0xbc0), (0xf20, 0x1070), (0x1170, 0x1390)] {
      block = Block { start, end, state: :free }
      block.write_tags(edit heap)
      writer.add_free(edit heap, block)
    }

    writer.finish(edit heap)
    heap[0x80..0x100].fill('.')
    heap[0xa48..0xa58].fill(0)
    heap[0xb68] ^= 1
    scribble(edit heap, 0xb70, "password")
    heap[0xf28] = 0
    heap[0x1178] ^= 4
    write_file("links.heap", heap)
    stdout = """
      forward walk: 10 blocks, all the way
      backward walk: 10 blocks, all the way

                     spans           bytes
      header             1             256
      used               6           5,392
      free               0               0
      fenced             0               0
      doubtful           4           1,008
      total             11           6,656

      0x00000080..0x00000100  the header has a wrong link for 8 free lists
          likely culprit: a stray write
      0x00000a40..0x00000a60  the next link is 0x00000000, where the tags call for 0x00000010
          likely culprit: a write to this block after it was freed
      0x00000b60..0x00000bc0  the next link is 0x00000021, where the tags call for 0x00000020
          likely culprit: a write to this block after it was freed
      0x00000f20..0x00001070  the next link is 0x00000000, where the tags call for 0x00000040
          likely culprit: a write to this block after it was freed
      0x00001170..0x00001390  the next link is 0x00000054, where the tags call for 0x00000050
          likely culprit: a flipped bit

      5 findings

      """
    expect run_command("examine links.heap") == CommandResult { exit_code: 1, stdout }
  })
}

test "a page of zeros that takes a link but no tag is a lost page" with scenarios {
  with_tool(() => {
    var heap = heap_with_ends([0x570, 0xab0, 0xff0, 0x3000, 0x3040, 0x32b0, 0x3410])
    Block { start: 0xff0, end: 0x3000, state: :free }.write_tags(edit heap)
    heap.store_le64(0xff8, 0x3040)
    heap[0x1000..0x2000].fill(0)
    heap[0x3040..0x32b0].fill('.')
    write_file("page.heap", heap)
    stdout = """
      forward walk: 5 blocks, then stopped at 0x00003040
      backward walk: 1 block, then stopped at 0x000032b0

                     spans           bytes
      header             1             256
      used               5           4,240
      free               0               0
      fenced             0               0
      doubtful           2           8,832
      total              8          13,328

      0x00000010..0x00000100  the header has a wrong link for 15 free lists
          likely culprit: a stray write
      0x00000ff0..0x00003000  the page at 0x00001000 is all zeros
          likely culprit: a page that was lost or wiped
      0x00003040..0x000032b0  the tag at 0x00003040 is written over
          likely culprit: a stray write

      3 findings

      """
    expect run_command("examine page.heap") == CommandResult { exit_code: 1, stdout }
  })
}
