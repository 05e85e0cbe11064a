// A folder that's in use, or is moved, removed or replaced while its run is going.
import io
import server/scenarios { read_file, run_command, start_command, wait, write_file }
import ./expected { both_staffed }
import ./harness { Line, Pause, refusal, remembered, slate_in, start_sitting, with_example }
import ./weekends { with_bo_booked }

fn rename(from: Path, to: Path) {
  scenarios.main_host().run_function(() => io.rename(from, to) catch e { panic("{e}") })
}

fn remove_tree(path: Path) {
  scenarios.main_host().run_function(() => io.remove_tree(path) catch e { panic("{e}") })
}

// Returns the files at or below a path, with their contents.
fn files_in(path: Str) -> Map<Text, List<u8>> {
  var files = scenarios.main_host().edit_disk(disk => copy disk.files)
  files.retain((name, _) => name == path or name.starts_with("{path}/"))
  files
}

test "two runs can't share a folder" with scenarios {
  with_example(() => {
    first = start_sitting()
    expect run_command("weekend.json w") == refusal("another run is using that folder")
    first.close_input()
    expect first.wait_for_exit(1m) == 0
  })
}

test "a run whose folder is set aside leaves the new one alone" with scenarios {
  with_example(() => {
    first = start_sitting()
    rename("w", "w.old")
    expect run_command("weekend.json w", input: "accept 1 Bo\n").exit_code == 0
    fresh = files_in("w")
    expect fresh.has("w/offers.json")

    first.close_input()
    code = first.wait_for_exit(1m)
    expect files_in("w") == fresh
    expect code == 3 and first.stdout().starts_with("SLATE (0 of 4 matches)")
    expect first.stderr().starts_with(
      "slate: can't save the log, and will keep trying: the folder was moved, removed or replaced"
    )

    expect run_command("weekend.json w").stdout.starts_with("SLATE (1 of 4 matches)")
  })
}

// What may happen to a folder, or in it, while its run is listening.
type Upset = line(Line) | set_aside | remove | start_afresh | put_a_file | put_back | clear_outbox

type Upsets = List<(Upset, Pause)> where it.size <= 8
type Whereabouts = in_place | aside | removed

test "whatever becomes of its folder, a run writes nothing in its place, and finishes if it's back" (
  upsets: Upsets,
  comes_back_late: Bool,
) with scenarios {
  with_example(() => {
    process = start_sitting()
    var ours = Whereabouts.in_place, theirs = Map<Text, List<u8>>(), input = ""
    for (upset, pause) in upsets {
      match (upset, ours) {
        (:line(line), _) => {
          input.add("{line.words}\n")
          process.type_text("{line.words}\n")
        }
        (:clear_outbox, :in_place) => {
          wait(1s)
          remove_tree("w/outbox/north")
        }
        (:set_aside, :in_place) => {
          rename("w", "aside")
          ours = :aside
        }
        (:remove, :in_place | :aside) => {
          wait(1s)  // Removing a tree fails if a file is being saved in it.
          remove_tree(if ours is :aside { "aside" } else { "w" })
          ours = :removed
        }
        (:start_afresh, :aside | :removed) => {
          remove_tree("w")
          expect run_command("weekend.json w", input: "accept 1 Bo\n").exit_code == 0
          theirs = files_in("w")
        }
        (:put_a_file, :aside | :removed) => {
          remove_tree("w")
          write_file("w", "not a folder")
          theirs = files_in("w")
        }
        (:put_back, :aside) => {
          remove_tree("w")
          rename("aside", "w")
          (ours, theirs) = (:in_place, Map())
        }
        else => {}
      }

      if pause is not :no_time { wait(pause.length) }
      expect ours is :in_place or files_in("w") == theirs
    }

    process.close_input()
    wait(25s)
    expect ours is :in_place or files_in("w") == theirs
    if ours is :aside and comes_back_late {
      remove_tree("w")
      rename("aside", "w")
      ours = :in_place
    }

    code = process.wait_for_exit(7s)
    expected = run_command("weekend.json other", input: input)
    expect slate_in(process.stdout()) == slate_in(expected.stdout)
    if ours is :in_place {
      expect code == Int(expected.exit_code) and remembered("w") == remembered("other")
      expect read_file("w/report.txt") == process.stdout()
    } else {
      expect code == 3 and files_in("w") == theirs
      expect process.stderr().contains("the folder was moved, removed or replaced")
    }
  })
}

test "with only the report left to save, it still waits for its folder" with scenarios {
  with_bo_booked(() => {
    process = start_command("weekend.json w")
    wait(5s)
    rename("w", "aside")
    process.close_input()
    wait(25s)
    comes_back = each(true, false)
    if comes_back { rename("aside", "w") }

    expect process.wait_for_exit(7s) == if comes_back { 0 } else { 3 }
    expect process.stdout() == both_staffed("Town A v Town B")
    expect process.stderr().starts_with("slate: can't save the report, and will keep trying: ")
    expect read_file("w/report.txt") == if comes_back { process.stdout() } else { none }
  })
}

test "a save that the folder's removal interrupts gives that as its reason" with scenarios {
  with_example(() => {
    process = start_sitting()
    scenarios.main_host().set_disk_fault(:slow(1s))
    process.type_text("accept 1 Bo\n")
    wait(500ms)
    scenarios.main_host().set_disk_fault(:ok)
    remove_tree("w")
    process.close_input()
    expect process.wait_for_exit(1m) == 3
    expect process.stderr().starts_with(
      "slate: can't save the log, and will keep trying: the folder was moved, removed or replaced"
    )
  })
}
