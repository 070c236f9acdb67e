// These tests run the real main's `dispatch` on a simulated machine.
import server/scenarios { CommandResult, run_command, write_file }
import ./scenes { mill_lane, with_files }

const roads_file = """
  road,street,owner,width,bridge,centerline
  R1,Mill Lane,City,8,no,"LINESTRING (0 100, 200 100)"
  R1,Mill Lane,County,8,no,"LINESTRING (200 100, 400 100)"
  R2,Ash Avenue,City,8,no,"LINESTRING (50 0, 50 200)"
  R3,Bypass,State,20,yes,"LINESTRING (120 0, 120 200)"
  R4,Depot Lane,Port,4,no,"LINESTRING (300 110, 400 110)"
  """

const header_line = "status,owner,road,street,x,y,count,reports\n"

test "jobs come first, by owner and size, and then reviews and reports off the network"
    with scenarios {
  reports_file = """
    report,x,y,street
    P1,900,900,
    P2,350,109,
    P3,350,100,
    P4,20,101.5,Mill Ln
    P5,200,100,
    P6,44,100,
    P7,50,106,
    P8,192,100,
    P9,200,100,
    P10,70,100,
    """
  with_files(roads_file, reports_file, () => {
    expect run_command("dispatch roads reports") == CommandResult {
      stdout: """
        status,owner,road,street,x,y,count,reports
        job,City,R1,Mill Lane,44.00,100.00,2,P6 and P7
        job,City,R1,Mill Lane,20.00,101.50,1,P4
        job,City,R1,Mill Lane,192.00,100.00,1,P8
        job,City,R1,Mill Lane,70.00,100.00,1,P10
        job,County,R1,Mill Lane,350.00,100.00,1,P3
        job,Port,R4,Depot Lane,350.00,109.00,1,P2
        review,,,,200.00,100.00,1,P5
        review,,,,200.00,100.00,1,P9
        off-network,,,,900.00,900.00,1,P1

        """,
    }
  })
}

test "a report joins the nearest job within 10 m, or the earlier of two" with scenarios {
  reports_file = """
    report,x,y,street
    P1,10,100,
    P2,20,100,
    P3,20.01,100,
    P4,16,100,
    P5,20,100.4,
    P6,50,20,
    P7,50,36,
    P8,50,28,
    P9,50.4,10,
    """
  with_files(roads_file, reports_file, () => {
    expect run_command("dispatch roads reports") == CommandResult {
      stdout: """
        status,owner,road,street,x,y,count,reports
        job,City,R1,Mill Lane,20.01,100.00,3,P3 and P4 and P5
        job,City,R2,Ash Avenue,50.00,20.00,3,P6 and P8 and P9
        job,City,R1,Mill Lane,10.00,100.00,2,P1 and P2
        job,City,R2,Ash Avenue,50.00,36.00,1,P7

        """,
    }
  })
}

test "the radius is an option, beside those of assign" with scenarios {
  with_files(roads_file, "report,x,y,street\nP1,10,100,\nP2,30,105,", () => {
    expect run_command("dispatch roads reports --radius {each("20.61", "10000000")}").stdout
      == "{header_line}job,City,R1,Mill Lane,10.00,100.00,2,P1 and P2\n"
    expect run_command("dispatch roads reports --radius {each("0", "20.6")}").stdout
      .ends_with(",1,P2\n")
    expect run_command("dispatch roads reports --reach 0.5").stdout.contains("\noff-network,")
  })
}

test "a bad radius exits with 2, and assign doesn't take one" with scenarios {
  with_files(roads_file, "report,x,y,street\n", () => {
    expect run_command(
      "dispatch roads reports --radius={each("-1", "10000000.01", "far")}"
    ).exit_code == 2
    expect run_command("assign roads reports --radius 1").exit_code == 2
  })
}

test "a day with no reports has just the header" with scenarios {
  with_files(roads_file, "report,x,y,street\n", () => {
    expect run_command("dispatch roads reports") == CommandResult { stdout: header_line }
  })
}

test "owners go by character codes, and cells are guarded" with scenarios {
  reports_file = "report,x,y,street\n=1,20,100,\n=2,350,100,\n=3,350,110,\n=4,120,-1.5,"
  with_files(roads_file, reports_file, () => {
    write_file(
      "roads",
      roads_file.replace("City", "Évry").replace("County", "county").replace("Port", "@Port"),
    )
    expect run_command("dispatch roads reports") == CommandResult {
      stdout: """
        status,owner,road,street,x,y,count,reports
        "job","'@Port","R4","Depot Lane","350.00","110.00","1","'=3"
        "job","State","R3","Bypass","120.00","-1.50","1","'=4"
        "job","county","R1","Mill Lane","350.00","100.00","1","'=2"
        "job","Évry","R1","Mill Lane","20.00","100.00","1","'=1"

        """,
    }
  })
}

// P2 and P8 are assigned, P6 is off the network, and the rest are in review.
const days_reports = """
  report,x,y,street
  P1,120,100,
  P2,192,100,
  P3,200,100,
  P4,201,100,
  P5,121,101,
  P6,900,900,
  P7,350,100,Depot Lane
  P8,210,100,
  """

fn run_with_decisions(decisions: Str, options: Str = "") -> CommandResult {
  write_file("decisions", decisions)
  run_command("dispatch roads reports --decisions decisions {options}")
}

test "a reviewer's answer makes a report part of a job" with scenarios {
  decisions = """
    report,status,owner,road,street,meters,reason,candidates
    P1,review,State,,,,at a bridge,"City (R1 Mill Lane, 0.00 m) or State (R3 Bypass, 0.00 m)"
    P2,assigned,City,R1,Mill Lane,0.00,,
    P3,review,City,,,,the road changes owner,"City (R1 Mill Lane, 0.00 m) or County (R1 Mill Lane, 0.00 m)"
    P4,review,County,,,,the road changes owner,"City (R1 Mill Lane, 0.00 m) or County (R1 Mill Lane, 0.00 m)"
    P5,review,,,,,at a bridge,"City (R1 Mill Lane, 0.00 m) or State (R3 Bypass, 0.00 m)"
    P6,off-network,,,,,,
    P7,review,Port,,,,names another owner's street,"County (R1 Mill Lane, 0.00 m) or Port (R4 Depot Lane, 8.00 m, named)"
    P8,assigned,County,R1,Mill Lane,0.00,,
    """
  with_files(roads_file, days_reports, () => {
    expect run_with_decisions(decisions) == CommandResult {
      stdout: """
        status,owner,road,street,x,y,count,reports
        job,City,R1,Mill Lane,192.00,100.00,2,P2 and P3
        job,County,R1,Mill Lane,201.00,100.00,2,P4 and P8
        job,Port,R4,Depot Lane,350.00,100.00,1,P7
        job,State,R3,Bypass,120.00,100.00,1,P1
        review,,,,121.00,101.00,1,P5
        off-network,,,,900.00,900.00,1,P6

        """,
    }
  })
}

test "a second day's rows may be added to the first day's answers, header and all" with scenarios {
  reports_file = """
    report,x,y,street
    P1,20.00,100.00,
    P2,200.00,100.00,
    P3,201.00,100.00,
    P4,208.00,100.00,
    P5,199.00,100.00,

    """
  decisions_file = """
    report,status,owner,road,street,meters,reason,candidates
    P1,assigned,City,R1,Mill Lane,0.00,,
    P2,review,County,,,,the road changes owner,"City (R1 Mill Lane, 0.00 m) or County (R1 Mill Lane, 0.00 m)"
    report,status,owner,road,street,meters,reason,candidates
    P1,assigned,City,R1,Mill Lane,0.00,,
    P2,review,,,,,the road changes owner,"City (R1 Mill Lane, 0.00 m) or County (R1 Mill Lane, 0.00 m)"
    P3,review,,,,,the road changes owner,"City (R1 Mill Lane, 0.00 m) or County (R1 Mill Lane, 0.00 m)"
    P4,assigned,County,R1,Mill Lane,0.00,,
    P5,review,City,,,,the road changes owner,"City (R1 Mill Lane, 0.00 m) or County (R1 Mill Lane, 0.00 m)"

    """
  with_files(mill_lane, reports_file, () => {
    write_file("decisions", decisions_file)
    expect run_command("dispatch roads reports --decisions decisions") == CommandResult {
      stdout: """
        status,owner,road,street,x,y,count,reports
        job,City,R1,Mill Lane,20.00,100.00,1,P1
        job,City,R1,Mill Lane,199.00,100.00,1,P5
        job,County,R1,Mill Lane,200.00,100.00,2,P2 and P4
        review,,,,201.00,100.00,1,P3

        """,
    }
  })
}

test "a job may be on a bridge and below it, and an answer whose id has changed is ignored"
    with scenarios {
  flyover = `R3,Flyover,City,8,yes,"LINESTRING (150 50, 150 150)"`
  reports_file = """
    report,x,y,street
    P1,145.00,100.00,Mill Lane
    P2,150.00,107.00,Flyover
    007,200.00,100.00,

    """
  decisions_file = """
    report,owner
    7,County

    """
  with_files("{mill_lane}\n{flyover}", reports_file, () => {
    write_file("decisions", decisions_file)
    expect run_command("dispatch roads reports --decisions decisions") == CommandResult {
      stdout: """
        status,owner,road,street,x,y,count,reports
        job,City,R1,Mill Lane,145.00,100.00,2,P1 and P2
        review,,,,200.00,100.00,1,007

        """,
    }
  })
}

test "a decided report is on its owner's first candidate" with scenarios {
  with_files(roads_file, "report,x,y,street\nP1,52,105,", () => {
    write_file("roads", "{roads_file}\nR5,,Parks,2,,\"LINESTRING (52 105, 52 150)\"")
    expect run_with_decisions("report,owner\nP1,City").stdout
      == "{header_line}job,City,R2,Ash Avenue,52.00,105.00,1,P1\n"
  })
}

test "blank owners, other days' reports and repeats change nothing" with scenarios {
  with_files(roads_file, days_reports, () => {
    more = each("P1,", "P6,\u{a0}", "P99,Water", ",City", "p1,City", " P1 , State ", "P2,City")
    expected = run_with_decisions("report,owner\nP1,State")
    expect expected.exit_code == 0
    expect run_with_decisions("report,owner\nP1,State\n{more}") == expected
  })
}

test "the first bad decision is named, and no list is printed" with scenarios {
  (rows, problem) = each(
    (
      "P3,County\nP1,County",
      "line 3: report P1 can't go to County, since its review doesn't list that owner",
    ),
    ("P1,city\nP3", "line 2: report P1 can't go to city, since its review doesn't list that owner"),
    (
      "P8,County\nP6,\nP2,County\nP6,City",
      "line 4: report P2 can't go to County, since it's assigned to City",
    ),
    (
      "P1,State\nP3,City\nP1,State\nP1,City",
      "line 5: report P1 can't go to City, since an earlier row gave it to State",
    ),
    ("\nP6,City", "line 3: report P6 can't go to City, since it's off the network"),
  )

  with_files(roads_file, days_reports, () => {
    expect run_with_decisions("report,owner\n{rows}\n")
      == CommandResult { exit_code: 1, stderr: "potholes: decisions: {problem}\n" }
  })
}

const stale_problem = "it needs review, and this row's status is assigned"

test "what assign printed before an accuracy was corrected is refused" with scenarios {
  with_files(roads_file, "report,x,y,street,accuracy\nP1,190,100,,1\n", () => {
    printed = run_command("assign roads reports").stdout
    write_file("reports", "report,x,y,street,accuracy\nP1,190,100,,15\n")
    expect run_with_decisions(printed) == CommandResult {
      exit_code: 1,
      stderr: "potholes: decisions: line 2: report P1 can't go to City, since {stale_problem}\n",
    }
  })
}

test "an assigned row is refused for a review, even if another row answers it" with scenarios {
  decisions = """
    report,status,owner,road,street,meters,reason,candidates
    P1,assigned,City,R1,Mill Lane,0.00,,
    {each("P2,review,County", "P3,review,City")},,,,the road changes owner,"City (R1 Mill Lane, 0.00 m) or County (R1 Mill Lane, 0.00 m)"
    P3,assigned,City,R1,Mill Lane,0.00,,
    {each("", "P3,review,City,,,,,")}
    """
  reports_file = "report,x,y,street,accuracy\nP1,20,100,,1\nP2,200,100,,1\nP3,190,100,,15\n"
  with_files(roads_file, reports_file, () => {
    expect run_with_decisions(decisions) == CommandResult {
      exit_code: 1,
      stderr: "potholes: decisions: line 4: report P3 can't go to City, since {stale_problem}\n",
    }
  })
}

test "a decisions file has to be there, and have its columns" with scenarios {
  with_files(roads_file, days_reports, () => {
    expect run_command("dispatch roads reports --decisions x")
      == CommandResult { exit_code: 2, stderr: "potholes: \"x\": no such file or folder\n" }
    expect run_with_decisions("report,crew\nP1,City") == CommandResult {
      exit_code: 1,
      stderr: "potholes: decisions: line 1: the header has no column named owner\n",
    }
  })
}

test "a crew gets just its own jobs" with scenarios {
  decisions = """
    Owner,by,Report
    Water,desk,P99
    ,desk,P5
    City,desk,P5
    City,desk,P1
    City,desk,P3
    City,desk,P1
    ,desk,P3
    County,desk,P4
    """
  with_files(roads_file, days_reports, () => {
    expect run_with_decisions(decisions, "--owner City --radius 2") == CommandResult {
      stdout: """
        status,owner,road,street,x,y,count,reports
        job,City,R1,Mill Lane,120.00,100.00,2,P1 and P5
        job,City,R1,Mill Lane,192.00,100.00,1,P2
        job,City,R1,Mill Lane,200.00,100.00,1,P3

        """,
    }
  })
}

test "--owner has to own a road, but needn't have a job" with scenarios {
  with_files(roads_file, days_reports, () => {
    expect run_command("dispatch roads reports --owner city")
      == CommandResult { exit_code: 2, stderr: "potholes: roads: no road's owner is city\n" }
    expect run_command("dispatch roads reports --owner=").exit_code == 2
    expect run_command("dispatch roads reports --owner {each("Port", "Port\u{a0}")}")
      == CommandResult { stdout: header_line }
  })
}

test "a bad decision stops every crew's list" with scenarios {
  with_files(roads_file, days_reports, () => {
    result = run_with_decisions("report,owner\nP6,City", "--owner County")
    expect result.exit_code == 1 and result.stdout == ""
  })
}
