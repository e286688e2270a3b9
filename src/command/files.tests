// The files that the command line names, and saving the final bill.
import file_details
import server/scenarios { CommandResult, check_all_or_nothing, main_host, read_file, run_command }
import ../main { lamps, strike_c, with_tool }

with scenarios

test "a mistake on the command line stops the session from starting" {
  with_tool([("finance", strike_c)], () => {
    expect run_command("bill finance typo")
      == CommandResult { exit_code: 2, stderr: "markup: \"typo\": no such file or folder\n" }
    expect run_command("bill finance -o finance")
      == CommandResult { exit_code: 2, stderr: "markup: --out would overwrite finance\n" }
    expect run_command("bill -o bill").exit_code == 2
    expect run_command("bill - -").stderr.contains("- can only be given once")
  })
}

test "a final bill that can't be saved is printed" {
  with_tool([], () => {
    ran = run_command("bill -o nowhere/final")
    expect ran.exit_code == 3 and ran.stdout == lamps
  })
}

test "whatever fails, the saved bill is the old one or the new one" {
  with_tool(
    [("finance", strike_c), ("final", "old")],
    () => check_all_or_nothing("bill finance -o final"),
  )
}

test "--out doesn't overwrite an input that it spells another way" {
  with_tool([("drafts", strike_c)], () => {
    expect run_command("bill drafts --out ./drafts")
      == CommandResult { exit_code: 2, stderr: "markup: --out would overwrite drafts\n" }
    expect read_file("drafts") == strike_c
  })
}

test "of several mistakes, the journal's is reported first, and then the first file of requests'" {
  (arguments, message) = each(
    ("bill typo -o bill --journal typo", "--journal typo is also an input"),
    ("bill typo drafts -o drafts", "\"typo\": no such file or folder"),
    ("bill drafts typo -o drafts", "--out would overwrite drafts"),
    ("bill typo -o bill", "\"typo\": no such file or folder"),
  )

  with_tool([("drafts", strike_c)], () => {
    expect run_command(arguments) == CommandResult { exit_code: 2, stderr: "markup: {message}\n" }
  })
}

test "a link that leads nowhere is an unreadable stream, and not an input that --out overwrites" {
  with_tool([], () => {
    main_host().run_function(() => file_details.make_symlink("final", "drafts"))
    ran = run_command("bill drafts -o final")
    expect ran.exit_code == 2 and ran.stdout == lamps and read_file("final") is none
  })
}
