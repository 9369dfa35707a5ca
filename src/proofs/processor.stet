part of processor

proof fn new_path_changes_no_other(paths: [CallPath], added: CallPath, path: Int) {
  require 0 <= path < paths.size
  decreases path
  claim every routine: Size {
    calls_in(paths + [added], path, routine) == calls_in(paths, path, routine)
  }

  if paths[path].parent is some(caller) and caller < path {
    new_path_changes_no_other(paths, added, caller)
  }
}
