// These tests run the real main on reports that say how accurate they are.
import server/scenarios { CommandResult, run_command, write_file }
import ./scenes { mill_lane, with_files }

const parallel_roads = """
  road,street,owner,width,bridge,centerline
  R1,Mill Lane,City,8,no,"LINESTRING (0 100, 400 100)"
  R2,Quarry Road,County,8,no,"LINESTRING (0 120, 200 120)"
  """

test "an accuracy takes the place of the margin, whether it's larger or smaller" with scenarios {
  reports_file = """
    report,x,y,street,accuracy
    P1,50,109,,
    P2,50,109,,1
    P3,50,109,,2
    P4,50,109,,1.99
    P5,50,106,,
    P6,50,106,,8
    P7,50,106,,7.99
    P8,50,106,,7.996
    """
  with_files(parallel_roads, reports_file, () => {
    expect run_command("assign roads reports") == CommandResult {
      stdout: """
        report,status,owner,road,street,meters,reason,candidates
        P1,review,,,,,close to two owners' roads,"City (R1 Mill Lane, 5.00 m) or County (R2 Quarry Road, 7.00 m)"
        P2,assigned,City,R1,Mill Lane,5.00,,
        P3,review,,,,,close to two owners' roads,"City (R1 Mill Lane, 5.00 m) or County (R2 Quarry Road, 7.00 m)"
        P4,assigned,City,R1,Mill Lane,5.00,,
        P5,assigned,City,R1,Mill Lane,2.00,,
        P6,review,,,,,close to two owners' roads,"City (R1 Mill Lane, 2.00 m) or County (R2 Quarry Road, 10.00 m)"
        P7,assigned,City,R1,Mill Lane,2.00,,
        P8,review,,,,,close to two owners' roads,"City (R1 Mill Lane, 2.00 m) or County (R2 Quarry Road, 10.00 m)"

        """,
    }
  })
}

test "--margin applies where the cell is blank, and the column may be anywhere" with scenarios {
  reports_file = """
    Accuracy,report,x,y,street
     4 ,P1,50,106,
     ,P2,50,106,
    ,P3,50,102,
    15,P4,50,102,
    """
  with_files(parallel_roads, reports_file, () => {
    expect run_command("assign roads reports --margin 10") == CommandResult {
      stdout: """
        report,status,owner,road,street,meters,reason,candidates
        P1,assigned,City,R1,Mill Lane,2.00,,
        P2,review,,,,,close to two owners' roads,"City (R1 Mill Lane, 2.00 m) or County (R2 Quarry Road, 10.00 m)"
        P3,assigned,City,R1,Mill Lane,0.00,,
        P4,review,,,,,close to two owners' roads,"City (R1 Mill Lane, 0.00 m) or County (R2 Quarry Road, 14.00 m)"

        """,
    }
  })
}

test "an accuracy under another heading is ignored" with scenarios {
  reports_file = """
    report,x,y,street,accuracy (m)
    P1,190,100,,15
    P2,195,100,,0

    """
  with_files(mill_lane, reports_file, () => {
    expect run_command("assign roads reports") == CommandResult {
      stdout: """
        report,status,owner,road,street,meters,reason,candidates
        P1,assigned,City,R1,Mill Lane,0.00,,
        P2,review,,,,,the road changes owner,"City (R1 Mill Lane, 0.00 m) or County (R1 Mill Lane, 1.00 m)"

        """,
    }
  })
}

test "the bridge margin is added to an accuracy" with scenarios {
  roads_file = """
    road,street,owner,width,bridge,centerline
    R1,Mill Lane,City,8,no,"LINESTRING (0 100, 400 100)"
    R3,Bypass,State,8,yes,"LINESTRING (0 120, 200 120)"
    """
  reports_file = """
    report,x,y,street,accuracy
    P1,50.00,107.00,,
    P2,50.00,107.00,,1.00
    P3,50.00,107.00,,0.99
    P4,50.00,100.00,,
    P5,50.00,100.00,,11.00
    P6,50.00,100.00,,10.99
    """
  with_files(roads_file, reports_file, () => {
    expect run_command("assign roads reports") == CommandResult {
      stdout: """
        report,status,owner,road,street,meters,reason,candidates
        P1,review,,,,,at a bridge,"City (R1 Mill Lane, 3.00 m) or State (R3 Bypass, 9.00 m)"
        P2,review,,,,,at a bridge,"City (R1 Mill Lane, 3.00 m) or State (R3 Bypass, 9.00 m)"
        P3,assigned,City,R1,Mill Lane,3.00,,
        P4,assigned,City,R1,Mill Lane,0.00,,
        P5,review,,,,,at a bridge,"City (R1 Mill Lane, 0.00 m) or State (R3 Bypass, 16.00 m)"
        P6,assigned,City,R1,Mill Lane,0.00,,

        """,
    }
  })
}

test "an accuracy widens a named street's closest part, but not the reach" with scenarios {
  roads_file = """
    road,street,owner,width,bridge,centerline
    R1,Mill Lane,City,8,no,"LINESTRING (0 100, 200 100)"
    R1,Mill Lane,County,8,no,"LINESTRING (200 100, 400 100)"
    R4,Ash Avenue,City,8,no,"LINESTRING (100 112, 300 112)"
    """
  reports_file = """
    report,x,y,street,accuracy
    P1,50.00,60.00,,500.00
    P2,50.00,100.00,,146.00
    P3,50.00,100.00,,145.99
    P4,184.00,112.00,Mill Ln,
    P5,184.00,112.00,Mill Ln,8.00
    P6,184.00,112.00,,8.00
    """
  with_files(roads_file, reports_file, () => {
    expect run_command("assign roads reports") == CommandResult {
      stdout: """
        report,status,owner,road,street,meters,reason,candidates
        P1,off-network,,,,,,
        P2,review,,,,,the road changes owner,"City (R1 Mill Lane, 0.00 m) or City (R4 Ash Avenue, 47.41 m) or County (R1 Mill Lane, 146.00 m)"
        P3,assigned,City,R1,Mill Lane,0.00,,
        P4,assigned,City,R4,Ash Avenue,0.00,,
        P5,review,,,,,names another owner's street,"City (R4 Ash Avenue, 0.00 m) or City (R1 Mill Lane, 8.00 m, named) or County (R1 Mill Lane, 16.00 m, named)"
        P6,assigned,City,R4,Ash Avenue,0.00,,

        """,
    }
  })
}

test "dispatch goes by each report's accuracy, and keeps its radius" with scenarios {
  reports_file = """
    report,x,y,street,accuracy
    P1,50.00,106.00,,20.00
    P2,52.00,119.00,,2.00
    P3,50.00,109.00,,1.00
    P4,62.00,109.00,,1.50
    P5,100.00,100.00,,30.00
    P6,54.00,104.00,,
    """
  with_files(parallel_roads, reports_file, () => {
    write_file("decisions", "report,owner\nP1,County\n")
    expect run_command("dispatch roads reports --decisions decisions") == CommandResult {
      stdout: """
        status,owner,road,street,x,y,count,reports
        job,City,R1,Mill Lane,50.00,109.00,2,P3 and P6
        job,City,R1,Mill Lane,62.00,109.00,1,P4
        job,County,R2,Quarry Road,50.00,106.00,1,P1
        job,County,R2,Quarry Road,52.00,119.00,1,P2
        review,,,,100.00,100.00,1,P5

        """,
    }
  })
}

test "compare goes by each report's accuracy, and the old lookup doesn't" with scenarios {
  reports_file = """
    report,x,y,street,accuracy
    P1,50.00,109.00,,1.00
    P2,50.00,106.00,,8.00
    P3,350.00,100.00,,
    """
  with_files(parallel_roads, reports_file, () => {
    expect run_command("compare roads reports") == CommandResult {
      stdout: """
        Reports
        3  in all
        1  went to the right crew
        1  went to the wrong crew
        1  set aside for review
        0  off the network

        Wrong crew
        Report  Sent to                  Belongs to
        P1      County (R2 Quarry Road)  City (R1 Mill Lane, 5.00 m)

        Set aside for review
        Report  Sent to                  Why                         Could belong to
        P2      County (R2 Quarry Road)  close to two owners' roads  City (R1 Mill Lane, 2.00 m) or County (R2 Quarry Road, 10.00 m)

        """,
    }
  })
}

test "a negative accuracy is a bad row" with scenarios {
  with_files(parallel_roads, "report,x,y,street,accuracy\nP1,50,100,,5\nP2,60,100,,-1\n", () => {
    command = each("assign", "compare", "dispatch")
    expect run_command("{command} roads reports") == CommandResult {
      exit_code: 1,
      stderr: "potholes: reports: line 3: "
        + "accuracy must be blank or a number of meters, from 0 to 10,000,000\n",
    }
  })
}

test "a header with two accuracy columns is refused" with scenarios {
  with_files(parallel_roads, "report,x,y,street,accuracy,ACCURACY\nP1,50,100,,5,5\n", () => {
    expect run_command("assign roads reports") == CommandResult {
      exit_code: 1,
      stderr: "potholes: reports: line 1: the header has more than one column named accuracy\n",
    }
  })
}

// The County's road is 2 cm farther than the City's from P1, and 3 cm farther from P2.
test "an accuracy of less than 2 cm counts as 2 cm" with scenarios {
  roads_file = """
    road,street,owner,width,bridge,centerline
    R1,Mill Lane,City,0,no,"LINESTRING (0 0, 100 0)"
    R1,Mill Lane,County,0,no,"LINESTRING (100 0, 200 0)"
    """
  accuracy = each("0", "0.01", "0.02")
  reports_file = "report,x,y,street,accuracy\nP1,99.98,0,,{accuracy}\nP2,99.97,0,,{accuracy}\n"
  with_files(roads_file, reports_file, () => {
    output = run_command("assign roads reports").stdout
    expect output.contains("\nP1,review,") and output.contains("\nP2,assigned,City,")
  })
}
