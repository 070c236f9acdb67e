// The scene for tests that run the real main on a simulated machine.
import server/scenarios
import ./main

// Runs `scene` on a machine that has the files `roads` and `reports`.
pub fn with_files(roads_file: Str, reports_file: Str, scene: fn()) {
  scenarios.run(
    main.main,
    autostart: false,
    files: [("roads", roads_file), ("reports", reports_file)],
    scene,
  )
}
