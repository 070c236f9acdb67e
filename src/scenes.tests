// The scene for tests that run the real main on a simulated machine.
import server/scenarios
import ./main

// Mill Lane passes from the City to the County at x = 200.
pub const mill_lane = """
  road,street,owner,width,bridge,centerline
  R1,Mill Lane,City,8,no,"LINESTRING (0 100, 200 100)"
  R1,Mill Lane,County,8,no,"LINESTRING (200 100, 400 100)"
  """

pub const mill_lane_and_highway = """
  {mill_lane}
  R2,Highway 9,State,8,no,"LINESTRING (0 120, 100 120)"
  """

// Runs `scene` on a machine that has the files `roads` and `reports`.
pub fn with_files(roads_file: Str, reports_file: Str, scene: fn()) {
  scenarios.run(
    main.main,
    autostart: false,
    files: [("roads", roads_file), ("reports", reports_file)],
    scene,
  )
}
