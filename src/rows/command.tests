// Runs rows from the command line.
import server/scenarios { CommandResult, run_command, write_file }
import ../real_tool { trouble, with_tool }

// Runs rows on the files old and new, with these contents.
fn expect_rows(before: Str, after: Str, options: Str, right: CommandResult) {
  with_tool(() => {
    write_file("old", before)
    write_file("new", after)
    expect run_command("rows old new {options}") == right
    expect run_command("rows - new {options} -j1", input: before).stdout == right.stdout
  })
}

fn differences(lines: [Str]) -> CommandResult {
  CommandResult { exit_code: 1, stdout: "{lines.join("\n")}\n" }
}

test "rows lists the columns and rows that differ" with scenarios {
  expect_rows(
    "id,name,status,fax\n1,Ann,open,111\n2,Bob,open,555\n3,Cy,open,333\n4,Di,paid,444\n",
    "id,name,status,phone\n3,Cy,on hold,30\n4,Di,paid,40\n1,Ann,open,10\n9,Zed,open,\n",
    "--key id",
    differences([
      "# column removed: fax",
      "# column added: phone",
      "- old 3: 2,Bob,open,555",
      "~ old 4 new 2: id=3",
      `  status: open -> "on hold"`,
      `+ new 5: 9,Zed,open,""`,
      "# 1 removed, 1 added, 1 changed, 2 same",
    ]),
  )
}

test "order, quoting, line ends and ignored columns are no difference" with scenarios {
  expect_rows(
    "id,qty,exported\n1,7,2027-01-05\n2,8,2027-01-05\n",
    "\u{feff}'qty','exported','id','batch'\r\n'8','2027-01-06','2','b1'\r\n\r\n'7','2027-01-06','1','b1'".replace(
      "'",
      "\"",
    ),
    "--key id --ignore exported --ignore batch",
    CommandResult { stdout: "# 0 removed, 0 added, 0 changed, 2 same\n" },
  )
}

test "a key may have several columns, and a value several lines" with scenarios {
  expect_rows(
    "region,id,note,unit price\n1,12,\"two\nlines\",7\n11,2,5\" disk,3\nnorth,2,\"a,b\",4\n",
    "region,id,unit price,note\n11,2,3,\"5\"\" disk\"\nsouth,2,1,c:\\tmp\n"
      + "1,12,7.0,\"two\r\nlines\"\nnorth,2,4,\"say \"\"a=b\"\"\"\n",
    "--key id --key region",
    differences([
      `+ new 3: south,2,1,"c:\\tmp"`,
      "~ old 2 new 4: id=12,region=1",
      `  "unit price": 7 -> 7.0`,
      `  note: "two\nlines" -> "two\r\nlines"`,
      "~ old 5 new 6: id=2,region=north",
      `  note: "a,b" -> "say \"a=b\""`,
      "# 0 removed, 1 added, 2 changed, 1 same",
    ]),
  )
}

test "without a key, copies pair off first with first" with scenarios {
  expect_rows(
    "item\tqty\tday\nnut\t1\tmon\nbolt\t2,5\tmon\nnut\t1\tmon\nnut\t1\tmon\n",
    "item\tqty\tday\nbolt\t2,5\ttue\nnut\t1\ttue\nbolt\t2,5\ttue\nnut\t1\ttue\n",
    "--delimiter tab --ignore day",
    differences([
      "- old 5: nut,1,mon",
      `+ new 4: bolt,"2,5",tue`,
      "# 1 removed, 1 added, 0 changed, 3 same",
    ]),
  )
}

test "a summary has only the columns and the counts" with scenarios {
  expect_rows(
    "id;qty\n1;5\n2;6\n3;7\n",
    "id;qty;vat rate\n3;7;0\n2;9;0\n4;1;0\n5;1;0\n",
    "--key id --delimiter ; --summary",
    differences([`# column added: "vat rate"`, "# 1 removed, 2 added, 1 changed, 1 same"]),
  )
}

test "a row that's written twice is the same once, and added once" with scenarios {
  expect_rows(
    "id,name,status\n1,Ann,open\n2,Bob,open\n3,Cy,open\n",
    "id,name,status\n2,Bob,open\n1,Ann,paid\n3,Cy,open\n2,Bob,open\n",
    "--key id --allow-repeats",
    differences([
      "~ old 2 new 3: id=1",
      "  status: open -> paid",
      "+ new 5: 2,Bob,open",
      "# 0 removed, 1 added, 1 changed, 2 same",
    ]),
  )
}

test "of rows that serve equally well, the earlier is paired" with scenarios {
  expect_rows(
    "id,qty\n7,5\n8,1\n7,5\n7,5\n",
    "id,qty\n8,1\n7,6\n",
    "--key id --allow-repeats",
    differences([
      "- old 4: 7,5",
      "- old 5: 7,5",
      "~ old 2 new 3: id=7",
      "  qty: 5 -> 6",
      "# 2 removed, 0 added, 1 changed, 1 same",
    ]),
  )
}

test "a row that's the same serves better than an earlier one that isn't" with scenarios {
  expect_rows(
    "id,qty\n7,1\n7,2\n7,3\n7,4\n",
    "id,qty\n7,9\n7,3\n7,1\n",
    "--key id --allow-repeats",
    differences([
      "- old 5: 7,4",
      "~ old 3 new 2: id=7",
      "  qty: 2 -> 9",
      "# 1 removed, 0 added, 1 changed, 2 same",
    ]),
  )
}

test "a repeated key's rows pair off across reordered columns" with scenarios {
  expect_rows(
    "id,note\n7,a\n7,b\n7,c\n",
    "note,id\n\"x\ty\u{1b}\",7\na,7\n",
    "--key id --allow-repeats",
    differences([
      "- old 4: 7,c",
      "~ old 3 new 2: id=7",
      `  note: b -> "x\ty\033"`,
      "# 1 removed, 0 added, 1 changed, 1 same",
    ]),
  )
}

test "an empty value is a key like any other" with scenarios {
  expect_rows(
    "region,id,name\nn,,Ann\ns,1,Bob\nn,,Cy\n",
    "id,region,name\n1,s,Bob\n,s,Di\n\"\",s,Ed\n",
    "--key region --key id --allow-repeats",
    differences([
      `- old 2: n,"",Ann`,
      `- old 4: n,"",Cy`,
      `+ new 3: "",s,Di`,
      `+ new 4: "",s,Ed`,
      "# 2 removed, 2 added, 0 changed, 1 same",
    ]),
  )
}

test "repeats are no difference, if both files have them" with scenarios {
  expect_rows(
    "id,qty,day\n1,5,mon\n1,5,tue\n2,6,mon\n",
    "id,qty,day\n2,6,wed\n1,5,wed\n\"1\",5,wed\n",
    "--key id --ignore day --allow-repeats",
    CommandResult { stdout: "# 0 removed, 0 added, 0 changed, 3 same\n" },
  )
}

test "a summary counts each of a key's rows" with scenarios {
  expect_rows(
    "id;qty\n1;5\n1;5\n2;6\n2;6\n",
    "id;qty;vat\n1;9;0\n1;9;0\n1;9;0\n2;6;0\n",
    "--key id --delimiter ; --summary --allow-repeats",
    differences(["# column added: vat", "# 1 removed, 1 added, 2 changed, 1 same"]),
  )
}

test "--allow-repeats without a key is refused just after a bad delimiter" with scenarios {
  with_tool(() => {
    expect run_command("rows old new --allow-repeats --delimiter ::").stderr
      .starts_with("giantdiff: --delimiter ::")
    for inputs in ["old missing", "- -"] {
      expect run_command("rows {inputs} --allow-repeats") == trouble("--allow-repeats needs --key")
    }
  })
}

test "the help has --allow-repeats" with scenarios {
  with_tool(() => {
    expect run_command("rows --help").stdout.contains("--allow-repeats")
  })
}

test "rows names what it refuses, and prints nothing else" with scenarios {
  (before, after, options, message) = each(
    (
      "id,qty\n1,5\n2,6\n",
      "id,qty\n1,9\n2,6\n\"1\",5\n",
      "--key id",
      "new:4: the row has the same key as the one at line 2 (--allow-repeats accepts that)",
    ),
    (
      "id,qty\n1,5\n2,6\n",
      "id,qty\n1,5\n2,6\n2,6\n",
      "--key id",
      "new:4: the row has the same key as the one at line 3 (--allow-repeats accepts that)",
    ),
    ("id,qty\n1,5\n", "id,qty\n1,5\n1,5\n", "--allow-repeats", "--allow-repeats needs --key"),
    (
      "id,qty\n1,5\n1,5\n2\n",
      "id,qty\n1,5\n",
      "--key id --allow-repeats",
      "old:4: the row has 1 field, but the header has 2",
    ),
    ("a\n", "a\n", "--key b --allow-repeats", "--key b isn't a column of old"),
    (
      "id,note\n1,\"a\nb\"\n2,\"open\n3,c\n",
      "id,note\n1,a\n",
      "--key id",
      "old:4: a quote is never closed",
    ),
    (
      "id,exported\n1,mon\n",
      "id,exported\n1,tue\n",
      "--key id --ignore exproted",
      "--ignore exproted isn't a column of either file",
    ),
    ("a\n", "", "", "new has no header"),
    (
      "a\n",
      "a\n",
      "--delimiter ::",
      "--delimiter :: isn't tab, or one ASCII character other than a quote, CR or LF",
    ),
  )
  expect_rows(before, after, options, trouble(message))
}

test "rows refuses a file whose lines end in CR alone" with scenarios {
  problem = "the header has a CR that no LF follows, but lines have to end in LF or CRLF"
  (before, after, options, message) = each(
    ("id,pay,x\r1,10,a\r2,99,b\r", "id,pay,x\r1,99,a\r2,10,b\r", "--key id", "old:1: {problem}"),
    ("id,pay,x\n1,5,a\n2,5,b\n", "\nid,pay,x\r1,5,a\r2,5,b\r", "", "new:2: {problem}"),
    ("id\n1,2\n", "\u{feff}\r\n\"i\nd\"\r\"1\"\r", "--key b", "new:2: {problem}"),
    ("a,a\n", "a\r1\r", "", "old:1: the header repeats the name a"),
  )
  expect_rows(before, after, options, trouble(message))
}

test "a CR that doesn't end a header's line is part of a name or a value" with scenarios {
  expect_rows(
    "id,\"a\rb\",pay\r\r\n1,x\ry,5\r\r\n2,z,7\r\r\n",
    "id,\"a\rb\",pay\r\r\n2,z,7\r\r\n1,x\rw,5\r\r\n",
    "--key id",
    differences([
      "~ old 2 new 3: id=1",
      `  "a\rb": "x\ry" -> "x\rw"`,
      "# 0 removed, 0 added, 1 changed, 1 same",
    ]),
  )
}

test "rows refuses files that leave it nothing to compare" with scenarios {
  nothing = "there's no column to compare, since the files share none that isn't ignored"
  (before, after, options, message) = each(
    ("ID,Name\n1,a\n", "id,name\n2,b\n", "", nothing),
    ("day,a\nmon,1\ntue\n", "day,b\nwed,2\n", "--ignore day", nothing),
    ("a\n", "b\n", "--key a", "--key a isn't a column of new"),
    ("a\n", "b\n", "--ignore c", "--ignore c isn't a column of either file"),
  )
  expect_rows(before, after, options, trouble(message))
}

test "what rows prints isn't a report" with scenarios {
  with_tool(() => {
    write_file("listing", run_command("rows old {each("old", "new")}").stdout)
    expect run_command("apply old listing")
      == trouble("listing:1: this isn't a report from giantdiff")
  })
}
