// These run the real main on a simulated machine. Each command's tests are in commands/.
import server/scenarios

pub fn with_files(files: [(Str, [u8])], scene: fn()) {
  scenarios.run(main, autostart: false, files: files, scene)
}

pub fn with_list(source: Str, scene: fn()) { with_files([("list", source)], scene) }

pub fn with_revisions(old_source: Str, new_source: Str, scene: fn()) {
  with_files([("old", old_source), ("new", new_source)], scene)
}
