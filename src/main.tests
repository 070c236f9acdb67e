// These tests run the real main on a simulated machine.
import server/scenarios { CommandResult, run_command, write_file }
import ./scenes { mill_lane_and_highway, with_files }

const roads_file = """
  road,street,owner,width,bridge,centerline
  A,Mill Lane,City,8,,"LINESTRING (0 0, 300 0)"
  A,Mill Lane,County,8,,"LINESTRING (300 0, 1000 0)"
  B,Park Drive,Parks,4,,"LINESTRING (100 0, 100 60, 140 60)"
  """

const reports_file = """
  report,x,y,street
  1,40,5,Mill Ln
  2,900,0,
  3,101,5,park dr
  4,500,500,Mill Lane
  """

test "assign prints one row for each report" with scenarios {
  with_files(roads_file, reports_file, () => {
    expect run_command("assign roads reports") == CommandResult {
      stdout: """
        report,status,owner,road,street,meters,reason,candidates
        1,assigned,City,A,Mill Lane,1.00,,
        2,assigned,County,A,Mill Lane,0.00,,
        3,review,,,,,close to two owners' roads,"Parks (B Park Drive, 0.00 m, named) or City (A Mill Lane, 1.00 m)"
        4,off-network,,,,,,

        """,
    }
  })
}

// Mill Lane's midpoint is on the county's part, so report 2 reaches the right crew.
test "compare lists the wrong crews and the reports that it sets aside" with scenarios {
  with_files(roads_file, reports_file, () => {
    expect run_command("compare roads reports") == CommandResult {
      stdout: """
        Reports
        4  in all
        1  went to the right crew
        1  went to the wrong crew
        1  set aside for review
        1  off the network

        Wrong crew
        Report  Sent to               Belongs to
        1       Parks (B Park Drive)  City (A Mill Lane, 1.00 m, named)

        Set aside for review
        Report  Sent to               Why                         Could belong to
        3       Parks (B Park Drive)  close to two owners' roads  Parks (B Park Drive, 0.00 m, named) or City (A Mill Lane, 1.00 m)

        Off the network
        Report  Sent to
        4       County (A Mill Lane)

        """,
    }
  })
}

test "compare leaves out a heading that has no reports" with scenarios {
  filed = """
    report,x,y,street
    P1,350.00,100.00,
    P2,180.00,100.00,
    P3,50.00,300.00,

    """
  with_files(mill_lane_and_highway, filed, () => {
    expect run_command("compare roads reports") == CommandResult {
      stdout: """
        Reports
        3  in all
        1  went to the right crew
        1  went to the wrong crew
        0  set aside for review
        1  off the network

        Wrong crew
        Report  Sent to              Belongs to
        P1      City (R1 Mill Lane)  County (R1 Mill Lane, 0.00 m)

        Off the network
        Report  Sent to
        P3      State (R2 Highway 9)

        """,
    }
  })
}

test "the wrong road of the right owner isn't a wrong crew" with scenarios {
  with_files(roads_file, reports_file, () => {
    write_file("roads", roads_file.replace("Parks", "City"))
    output = run_command("compare roads reports").stdout
    expect output.contains("3  went to the right crew") and not output.contains("Wrong crew")
  })
}

test "a day with no reports has nothing to list" with scenarios {
  with_files(roads_file, reports_file, () => {
    write_file("reports", "report,x,y,street\n")
    expect run_command("compare roads reports").stdout.ends_with("0  off the network\n")
  })
}

test "the made-up town's files can be compared" with scenarios {
  with_files(roads_file, reports_file, () => {
    write_file("roads", run_command("town-roads --side 2").stdout)
    write_file("reports", run_command("town-reports --side 2 --count 25 --seed 3").stdout)
    expect run_command("compare roads reports").stdout.starts_with("Reports\n25  in all\n")
  })
}

test "a seed gives the reports that it always has" with scenarios {
  with_files(roads_file, reports_file, () => {
    expect run_command("town-reports --side 2 --count 6 --seed 2") == CommandResult {
      stdout: """
        report,x,y,street,true_owner
        P1,290.71,397.84,Mill Lane,City
        P2,701.81,299.18,,County
        P3,403.79,555.62,,City
        P4,670.06,116.68,Orchard Road,City
        P5,653.23,-0.37,,City
        P6,200.02,664.14,Cedar Avenue,City

        """,
    }
  })
}

test "the limits are options" with scenarios {
  with_files(roads_file, reports_file, () => {
    expect run_command("assign roads reports --margin 0.99").stdout.contains("\n3,assigned,Parks,")
    expect run_command("assign roads reports --reach 0.5").stdout.contains("\n1,off-network,")
    expect run_command("assign roads reports --margin=-1").exit_code == 2

    write_file("roads", roads_file.replace("Parks,4,", "Parks,4,yes"))
    expect run_command("assign roads reports --margin 0").stdout
      .contains("\n3,review,,,,,at a bridge,")
    expect run_command("assign roads reports --margin 0 --bridge-margin 0").stdout
      .contains("\n3,assigned,")
  })
}

test "an option that's given twice exits with 2, and prints no results" with scenarios {
  (command, option, first, second) = each(
    ("dispatch roads reports", "--decisions", "a.csv", "b.csv"),
    ("dispatch roads reports", "--owner", "City", "County"),
    ("dispatch roads reports", "--radius", "1", "2"),
    ("dispatch roads reports", "--margin", "1", "2"),
    ("assign roads reports", "--reach", "1", "2"),
    ("compare roads reports", "--bridge-margin", "1", "2"),
    ("town-roads", "--side", "1", "2"),
    ("town-reports", "--count", "1", "2"),
    ("town-reports", "--seed", "1", "2"),
  )

  with_files(roads_file, reports_file, () => {
    write_file("a.csv", "report,owner\n3,City\n")
    write_file("b.csv", "report,owner\n3,Parks\n")
    result = run_command("{command} {option} {first} {option}{each(" ", "=")}{each(second, first)}")
    expect result.exit_code == 2 and result.stdout == ""
    expect result.stderr.contains("{option} was given twice")
  })
}

// Each report is right at one of the limits, or a centimeter past it.
test "by default the reach is 25 m, the margin 3 m and the bridge margin 5 m" with scenarios {
  with_files(roads_file, reports_file, () => {
    write_file(
      "roads",
      """
        road,street,owner,width,bridge,centerline
        A,,City,0,,"LINESTRING (0 0, 1000 0)"
        B,,County,0,,"LINESTRING (200 0, 300 0)"
        C,,State,0,yes,"LINESTRING (500 0, 600 0)"
        """,
    )
    write_file(
      "reports",
      """
        report,x,y,street
        reach,50,25,
        past reach,50,25.01,
        margin,197,0,
        past margin,196.99,0,
        bridge,492,0,
        past bridge,491.99,0,
        """,
    )
    expect run_command("assign roads reports") == CommandResult {
      stdout: """
        report,status,owner,road,street,meters,reason,candidates
        reach,assigned,City,A,,25.00,,
        past reach,off-network,,,,,,
        margin,review,,,,,close to two owners' roads,"City (A, 0.00 m) or County (B, 3.00 m)"
        past margin,assigned,City,A,,0.00,,
        bridge,review,,,,,at a bridge,"City (A, 0.00 m) or State (C, 8.00 m)"
        past bridge,assigned,City,A,,0.00,,

        """,
    }
  })
}

test "a large reach finds far roads and named streets, up to the limit itself" with scenarios {
  filed = """
    report,x,y,street
    P1,300.00,600.00,
    P2,350.00,100.00,Hwy 9
    P3,350.00,100.00,Nowhere Lane
    P4,400.00,1104.00,
    P5,400.00,1104.01,

    """
  with_files(mill_lane_and_highway, filed, () => {
    expect run_command("assign roads reports --reach 1000") == CommandResult {
      stdout: """
        report,status,owner,road,street,meters,reason,candidates
        P1,assigned,County,R1,Mill Lane,496.00,,
        P2,review,,,,,names another owner's street,"County (R1 Mill Lane, 0.00 m) or State (R2 Highway 9, 246.79 m, named)"
        P3,assigned,County,R1,Mill Lane,0.00,,
        P4,assigned,County,R1,Mill Lane,1000.00,,
        P5,off-network,,,,,,

        """,
    }
  })
}

test "a margin of less than 2 cm counts as 2 cm" with scenarios {
  with_files(roads_file, reports_file, () => {
    write_file("reports", "report,x,y,street\n1,100,4.02,\n2,100,4.03,")
    output = run_command("assign roads reports --margin {each("0", "0.01", "0.02")}").stdout
    expect output.contains("\n1,review,") and output.contains("\n2,assigned,Parks,")
  })
}

test "a bad file is named, and nothing is assigned" with scenarios {
  with_files(roads_file, reports_file, () => {
    write_file("twice", "{reports_file}\n2,0,0,")
    expect run_command("assign roads twice")
      == CommandResult { exit_code: 1, stderr: "potholes: twice: line 6: report 2 appears twice\n" }
    expect run_command("assign reports roads") == CommandResult {
      exit_code: 1,
      stderr: "potholes: reports: line 1: the header has no column named road\n",
    }

    expect run_command("assign roads x")
      == CommandResult { exit_code: 2, stderr: "potholes: \"x\": no such file or folder\n" }
  })
}

test "an id can't run as a formula in a spreadsheet" with scenarios {
  with_files(roads_file, reports_file, () => {
    write_file("reports", "report,x,y,street\n=1+1,40,0,")
    expect run_command("assign roads reports").stdout.contains("'=1+1")
  })
}

test "a damaged file is read or refused, without a panic" (
  position: u16,
  new_byte: u8?,
  is_roads: Bool,
) with scenarios {
  var damaged = copy (if is_roads { roads_file } else { reports_file }).bytes
  index = Int(position) % damaged.size
  if new_byte is some(byte) { damaged[index] = byte } else { damaged.truncate(index) }
  with_files(roads_file, reports_file, () => {
    write_file(if is_roads { "roads" } else { "reports" }, damaged)
    result = run_command("assign roads reports")
    expect result.exit_code <= 2 and (result.exit_code == 0) == (result.stdout != "")
  })
}
