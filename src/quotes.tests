// These tests run the real main on files with stray quotes and line breaks.
import server/scenarios { CommandResult, run_command, write_file }
import ./scenes { with_files }

const roads_file = """
  road,street,owner,width,bridge,centerline
  R1,Mill Lane,City,8,no,"LINESTRING (0 100, 200 100)"
  R1,Mill Lane,County,8,no,"LINESTRING (200 100, 400 100)"
  R2,Highway 9,State,8,no,"LINESTRING (0 120, 100 120)"
  """

fn refusal(place: Str, part: Str) -> CommandResult {
  CommandResult {
    exit_code: 1,
    stderr: "potholes: {place}: {part} has a line break, perhaps from a stray quote\n",
  }
}

fn run_each_command() -> CommandResult {
  run_command("{each("assign", "compare", "dispatch")} roads reports")
}

test "ditto marks after a note of two lines are refused where their row starts" with scenarios {
  reports_file = """
    report,x,y,notes,street
    P0,10,100,,Mill Lane
    P1,20,100,"Deep hole.
    Near the school","
    P2,300,100,small,"

    """
  with_files(roads_file, reports_file, () => {
    expect run_each_command() == refusal("reports: line 3", "street")
  })
}

test "a stray quote in the header is refused" with scenarios {
  reports_file = """
    report,x,y,street,"notes
    P1,20,100,,deep
    P2,300,100,,about 6"
    P3,50,100,,

    """
  with_files(roads_file, reports_file, () => {
    expect run_each_command() == refusal("reports: line 1", "the header")
  })
}

test "ditto marks that join an incomplete row are refused" with scenarios {
  reports_file = each(
    "report,x,y,street\nP1,20,100,\"\nP2,,,\"\n",
    "report,x,y,street,accuracy\nP1,20,100,\"\nP2,300,100,\",1\n",
  )

  with_files(roads_file, reports_file, () => {
    expect run_each_command() == refusal("reports: line 2", "street")
  })
}

test "ditto marks that would hide an answer are refused" with scenarios {
  with_files(roads_file, "report,x,y,street\nP3,200,100,\n", () => {
    write_file("decisions", "report,owner\nP3,\nOLD,\"\nP3,\"\n")
    expect run_command("dispatch roads reports --decisions decisions")
      == refusal("decisions: line 3", "owner")
  })
}

test "a centerline and a note may have several lines" with scenarios {
  reports_file = "report,x,y,notes,street\n"
    + "P1,20,100,\"Deep hole.\nNear the school, by the gate\",Mill Ln\n"
    + "P2,300,100,\"about 6\"\"\",\n"
  with_files(roads_file, reports_file, () => {
    write_file("roads", roads_file.replace("(0 100, ", "(0 100,\n"))
    expect run_command("assign roads reports") == CommandResult {
      stdout: """
        report,status,owner,road,street,meters,reason,candidates
        P1,assigned,City,R1,Mill Lane,0.00,,
        P2,assigned,County,R1,Mill Lane,0.00,,

        """,
    }
  })
}
