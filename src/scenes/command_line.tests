// How the command line is read.

import server/scenarios { run_command }
import ./helpers { changed, files_on_disk, with_archive }

test "an option that takes a value may be given only once" with scenarios {
  with_archive(() => {
    before = files_on_disk()
    for (command, option) in [
      ("unpack a --day 2026-01-05 --day 2026-01-06", "--day"),
      ("unpack --day=2026-01-05 a --day 2026-01-05", "--day"),
      ("unpack a --from 2026-01-05 --to 2026-01-06 --from never", "--from"),
      ("unpack a --to 2026-01-05 --to=2026-01-06", "--to"),
      ("unpack a -o - -ob", "--out"),
      ("pack mon -o b --out a", "--out"),
      ("pack --out=b mon -o b", "--out"),
    ] {
      result = run_command(command)
      expect result.exit_code == 2 and result.stderr.contains("{option} was given twice")
      expect result.stdout == "" and files_on_disk() == before
    }

    expect run_command("add a mon --replace --replace") == changed(["2026-01-05,unchanged"])
  })
}
